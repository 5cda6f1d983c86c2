@import "stet/look";

/* The build works out the page's colors from this one. `stet doc PAGE-PARTS.look` has the other settings, and the classes. */
@palette { color: #6241c4 }

.sign-in { width: 100%; max-width: 24rem; margin-inline: auto }
.signed-out { visibility: hidden }
.sign-in-again { width: 26rem; border: 0; background: none; box-shadow: none }
.sign-in-again[open] { display: grid; gap: 1rem }
.sign-in-again > .row { order: -1 }
.sign-in-again::backdrop { background: var(--background) }
fieldset[name=code] { display: contents }

.fields { --column-width: 12rem; --gap: 1rem }
.person { display: inline-flex; align-items: center; gap: 0.5rem; color: inherit; text-decoration: none }
.code { font-family: var(--font-mono, ui-monospace, monospace); overflow-wrap: anywhere }
h1.code { font-size: clamp(1.1rem, 3vw, 1.5rem) }
.prose { white-space: pre-wrap; overflow-wrap: anywhere }
.outside { overflow-wrap: anywhere }
.outside svg { margin-inline-end: 0.35em }

/* Each stage has one color, wherever it's shown. */
.clear, .repaired { --tone: var(--success); --tone-soft: var(--success-soft); --tone-mark: var(--success-mark) }
.blocked { --tone: var(--primary-text); --tone-soft: var(--selected); --tone-mark: var(--chart-1) }
.notice { --tone: var(--warning); --tone-soft: var(--warning-soft); --tone-mark: var(--warning-mark) }
.switched_off { --tone: var(--destructive); --tone-soft: var(--destructive-soft); --tone-mark: var(--destructive) }
.withdrawn, .declined { --tone: var(--muted-foreground); --tone-soft: var(--secondary); --tone-mark: var(--input) }
.toned { color: var(--tone); background: var(--tone-soft); border-color: transparent }

.day-meter { display: flex; flex-wrap: wrap; gap: 3px }
.day-meter span { width: 0.65rem; height: 1.1rem; border-radius: 3px; background: var(--accent) }
.day-meter .unspent { background: var(--chart-1) }

/* One proposal. */
.actions:not(:has(*)) { display: none }
.seconder, .since, .report, .actions p, .deed { overflow-wrap: anywhere }
.preview, .promise { gap: 0.6rem }
.standing { border-top: 3px solid var(--tone-mark) }
.report { gap: 0.6rem; padding: 0.9rem 1rem; border-radius: var(--radius); border: 1px dashed var(--success-mark) }
.since { max-width: none }
.cut-short { filter: grayscale(1) }
.verdict { font-size: 1.1rem; font-weight: 600 }
.proposal { display: grid; margin-top: 2rem; gap: 2rem 3.5rem; align-items: start; grid-template-columns: minmax(0, 1fr); --code-max-height: 24rem }
.proposal :is(p, header) { margin: 0 }
.proposal > div { gap: 2rem }
@media (width >= 56rem) { .proposal { grid-template-columns: minmax(0, 1fr) 21rem } }
.history { display: grid; gap: 1rem; margin: 0; padding: 0; list-style: none }
.history li > div { display: grid; gap: 0.15rem }
.history li { display: grid; grid-template-columns: auto minmax(0, 1fr); gap: 0.75rem; margin: 0 }
