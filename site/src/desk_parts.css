.picker { display: grid; gap: .35rem }

.picker button {
  display: grid;
  grid-template-columns: auto 1fr 7rem;
  align-items: center;
  gap: .75rem;
  padding: .4rem .75rem;
  border: 1px solid var(--border);
  border-radius: var(--radius);
  background: var(--card);
  line-height: 1.25;
  text-align: start;
}

.picker button:hover { border-color: var(--primary) }
.picker button[aria-pressed=true] { border-color: var(--primary); box-shadow: 0 0 0 2px var(--primary) }
.hint { font-size: .8rem }

.meanings { display: none; gap: .35rem; margin: 0; font-size: .8rem; line-height: 1.25 }
.meanings > div { display: flex; align-items: center; gap: .6rem }
.meanings dd { margin: 0; color: var(--muted-foreground) }

.tally { display: grid; grid-template-columns: 1fr auto; gap: .3rem; font-weight: 500 }
.tally progress { grid-column: 1 / -1; width: 100% }

.strip [aria-current] { box-shadow: 0 0 0 2px var(--background), 0 0 0 4px var(--primary) }

.range { display: grid; grid-template-columns: 1fr 1fr 1.8fr auto; align-items: end; gap: .5rem }
.range > :global([role=alert]) { grid-column: 1 / -1 }

/* On a phone the grades go in one row, so that they fit on the screen with the page, and their
   meanings go underneath. */
@media (max-width: 40rem) {
  .picker { grid-template-columns: repeat(5, 1fr); gap: .25rem }
  .picker button { grid-template-columns: minmax(0, 1fr); justify-items: center; gap: .2rem; padding: .4rem .15rem; font-size: .75rem; text-align: center }
  .picker strong { display: block }
  .picker small { display: none }
  .meanings { display: grid }
  .range { grid-template-columns: 1fr 1fr }
}
