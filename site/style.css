@import "stet/look";

@palette { color: #1f4e9e; gray: cool }

:root { --font-size: 15px; --ticket-font: ui-monospace, "SF Mono", Menlo, Consolas, "DejaVu Sans Mono", monospace }

.role { text-transform: capitalize }
.reading { width: 100%; max-width: 48rem; margin-inline: auto }
.ticket-link { color: inherit; text-decoration: none }
.ticket-link:hover { --ticket-edge: var(--primary) }
.cards { gap: 1.25rem }
.cards h2, .cards h3, .card label, .answer li { overflow-wrap: anywhere }
.cards .alert { max-width: none }
form > * + hgroup { margin-top: .75rem }
.quoted { padding-inline-start: .7rem; border-inline-start: 3px solid var(--border); white-space: pre-wrap; overflow-wrap: anywhere }
.whose { margin-top: .5rem; padding-top: 1rem; border-top: 1px solid var(--border) }
.two-lines { display: grid; justify-items: start; gap: .15rem; padding-block: .3rem }
.two-lines small { color: var(--muted-foreground) }
.two-lines .row-link { font-weight: 600 }
.reference { font-family: var(--ticket-font) }
.short-form { max-width: 28rem }

.sign-in { width: 100%; max-width: 24rem; margin-inline: auto }
.signed-out { visibility: hidden }
.sign-in-again { width: 26rem; border: 0; background: none; box-shadow: none }
.sign-in-again[open] { display: grid; gap: 1rem }
.sign-in-again > .row { order: -1 }
.sign-in-again::backdrop { background: var(--background) }
fieldset[name=code] { display: contents }
