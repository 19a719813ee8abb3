.ticket {
  display: flex;
  border: 1px solid var(--ticket-edge, var(--border));
  border-inline-start: .4rem solid var(--primary);
  border-radius: var(--radius);
  background: var(--card);
}

.pass { flex: 1; min-width: 0; padding: 1rem 1.25rem }
.details { display: flex; flex-wrap: wrap; gap: .6rem 2.5rem }
.last-work { margin: .6rem 0 0; color: var(--muted-foreground); font-size: .85rem; overflow-wrap: anywhere }
.passenger { flex-basis: 100% }
.passenger dd, .code { font: 700 1.25rem var(--ticket-font) }
.passenger dd { display: flex }
.place { flex: none; white-space: pre; color: var(--muted-foreground); font-weight: 400 }
.first-booked { display: inline-block; color: var(--muted-foreground); font: .8rem var(--font-sans) }
dl, dt, dd { margin: 0 }
dt { color: var(--muted-foreground); font-size: .68rem; font-weight: 600; letter-spacing: .08em; text-transform: uppercase }
dd { overflow-wrap: anywhere }

.stub { display: grid; align-content: space-between; gap: .6rem; min-width: 11.5rem; padding: 1rem 1.25rem; border-inline-start: 2px dashed var(--border) }
.stub dl, .details div { display: block }

@media (max-width: 40rem) {
  .ticket { flex-direction: column }
  .stub { display: flex; align-items: end; justify-content: space-between; padding-block: .7rem; border-inline-start: 0; border-top: 2px dashed var(--border) }
}
