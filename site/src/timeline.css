.scale { position: relative; height: 1.25rem; font-size: 0.75rem; color: var(--muted-foreground) }
.scale span { position: absolute; translate: -50%; white-space: nowrap }
.scale .is-now { color: var(--foreground); font-weight: 600 }

.lanes { position: relative; isolation: isolate; display: grid; gap: 4px; align-content: center; padding-block: 0.6rem }
.lane { position: relative; height: 1.4rem }
.past { position: absolute; inset: 0 auto 0 0; z-index: -1; background: var(--muted); border-right: 1.5px solid var(--input) }

.bar {
  position: absolute;
  inset-block: 0;
  display: flex;
  flex-wrap: wrap;
  align-items: center;
  overflow: hidden;
  border-right: 3px solid var(--tone-mark);
  border-radius: 4px;
  background: color-mix(in oklab, var(--tone-mark) 24%, var(--card));
  color: var(--foreground);
  font-size: 0.75rem;
  font-weight: 500;
}
/* A label needs its whole width, or 7em of it. With less, it wraps below this strut, out of sight. */
.bar::before { content: ""; height: 100% }
.bar span { flex: 1 1 7em; max-width: max-content; padding-inline: 0.4rem; overflow: hidden; text-overflow: ellipsis; white-space: nowrap }
.bar.ended { --tone-mark: var(--input); color: var(--muted-foreground) }
