/* The board is dark in both color schemes, as an airport's is. */
.board {
  --flap-width: 1.6rem;
  --flap-height: 2.3rem;
  --caption-height: 1.5rem;
  display: flex;
  gap: 1.1rem;
  padding: 1.1rem 1.25rem 1.35rem;
  border-radius: var(--radius);
  background: #0d1b33;
  color: #a9b9d4;
  print-color-adjust: exact;
}

.legend, .part small { font-size: .68rem; font-weight: 600; letter-spacing: .08em; text-transform: uppercase; color: inherit }
.legend { display: grid; gap: 3px; align-content: start; padding-top: var(--caption-height); white-space: nowrap }
.legend span { line-height: var(--flap-height) }
.parts { display: flex; flex-wrap: wrap; gap: .9rem 1.4rem; min-width: 0 }
.part { min-width: 0 }
.part small { display: block; line-height: var(--caption-height) }
.letters { display: flex; flex-wrap: wrap; gap: .75rem 3px }

/* A run never wraps, so its flaps get narrower if it doesn't fit. */
.run { display: flex; gap: 3px; min-width: 0 }
.pair { display: grid; grid-template-columns: minmax(0, 1fr); gap: 3px; width: var(--flap-width); min-width: 0 }

.flap {
  height: var(--flap-height);
  border-radius: 4px;
  background: linear-gradient(#ffffff12 50%, transparent 50%) var(--lit, #203356);
  color: #0d1b33;
  font: 700 calc(var(--flap-width) * .78) / var(--flap-height) var(--ticket-font);
  text-align: center;
}

.mark-same { color: #f2f6fc }
.mark-gap { background: none; box-shadow: inset 0 0 0 1px #2b4169 }
.mark-added { --lit: #6ee7a8 }
.mark-removed { --lit: #ff9b91 }
.mark-replaced { --lit: #ffcd4d }
.mark-swapped, .mark-earlier { --lit: #7fd1ff }
.mark-later { --lit: #d2b4ff }

.verdict { display: grid; gap: .6rem }
.verdict p { margin: 0 }
.verdict :global(.badge) { font-size: .9rem; padding: .25rem .7rem }
.edits { display: flex; flex-wrap: wrap; gap: .4rem; margin: 0; padding: 0; list-style: none; counter-reset: edit }
.edits li { margin: 0; padding: .15rem .55rem; border: 1px solid var(--border); border-radius: 99px; font-size: .85rem }
.edits li::before { counter-increment: edit; content: counter(edit); margin-inline-end: .45rem; color: var(--muted-foreground) }

.tally { display: inline-flex; align-items: center; gap: .5rem; white-space: nowrap }
.pips { display: inline-flex; gap: 2px }
.pips i { width: .45rem; height: .95rem; border: 1px solid var(--primary-text); border-radius: 2px }
.pips .used { background: var(--primary-text) }
.pips .over { border-color: var(--destructive); background: var(--destructive) }

@media (max-width: 40rem) {
  .board { --flap-width: 1.25rem; --flap-height: 1.8rem; flex-direction: column-reverse; gap: .5rem; padding: .75rem .9rem }
  .legend { display: flex; gap: .4rem; padding: 0; letter-spacing: 0; text-transform: none; font-weight: 400; font-size: .75rem }
  .legend span:first-child::after { content: " above." }
  .legend span:last-child::after { content: " below." }
}
