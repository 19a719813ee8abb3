.timeline { margin: 0; padding: 0; list-style: none; overflow-wrap: anywhere }
.timeline li { position: relative; display: grid; gap: .15rem; margin: 0; margin-inline-start: .3rem; padding-block-end: 1rem; padding-inline-start: 1.1rem }
.timeline li:last-child { padding-block-end: 0 }
.timeline p { margin: 0 }
.timeline small { color: var(--muted-foreground) }
.happening { font-weight: 500 }

/* A dot for each entry, and a line down to the next. */
.timeline li::before { content: ""; position: absolute; top: .4rem; inset-inline-start: -.3rem; width: .65rem; height: .65rem; border-radius: 50%; background: var(--dot, var(--muted-foreground)) }
.timeline li:not(:last-child)::after { content: ""; position: absolute; inset-block: 1.3rem -.15rem; inset-inline-start: 0; border-inline-start: 1px solid var(--border) }
.approved { --dot: var(--success) }
.partly-approved { --dot: var(--warning) }
.declined { --dot: var(--destructive) }
