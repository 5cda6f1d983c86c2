.tools { flex-wrap: nowrap }
.tools input { flex: 0 1 13rem; min-width: 0 }
.tools a { flex: none }

.group { border: 1px solid var(--border); border-radius: calc(var(--radius) * 1.5); background: var(--card); overflow: hidden }
.line { display: grid; grid-template-columns: minmax(0, 1fr); column-gap: 1.5rem }
.line + .line { border-top: 1px solid var(--border) }
.heading { align-items: center; background: color-mix(in oklab, var(--tone-soft) 55%, transparent) }
.heading h2 { display: flex; align-items: center; gap: 0.5rem; margin: 0; padding: 0.6rem 1rem; color: var(--tone); font-size: 1rem }

.about { display: grid; gap: 0.15rem; align-content: center; padding: 0.75rem 1rem }
.about p { margin: 0 }
.about a { color: var(--foreground); font-weight: 600; text-decoration: none }
.about a:hover { color: var(--primary-text); text-decoration: underline }

@media (width >= 56rem) { .line { grid-template-columns: minmax(0, 5fr) minmax(0, 6fr) } }
