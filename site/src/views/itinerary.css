.itinerary { width: 52rem; max-width: calc(100vw - 1.5rem); }

/* Two cities can make a long title, which wraps beside the Close button. */
.cities { flex-wrap: nowrap; gap: 1rem; }

h3 { margin-bottom: 0.6rem; }
small { font-size: 0.78rem; font-weight: 400; color: var(--muted-foreground); }

.weeks { display: grid; grid-template-columns: repeat(2, minmax(0, 1fr)); gap: 0.5rem; }

.week {
  display: grid;
  gap: 0;
  height: auto;
  padding: 0.4rem 0.25rem;
  border: 1px solid var(--input);
  line-height: 1.25rem;
  white-space: normal;
}

.week b { font-size: 1.05rem; }
.week[aria-disabled="true"] { border-style: dashed; background: none; color: var(--muted-foreground); opacity: 1; }

.legs {
  display: grid;
  grid-template-columns: repeat(auto-fit, minmax(min(19rem, 100%), 1fr));
  gap: 1.25rem 2.5rem;
  margin-block: 0.75rem;
}

.hop { padding-inline-start: 0.8rem; border-inline-start: 5px solid var(--airline); border-radius: 3px; }
.stop { display: flex; flex-wrap: wrap; align-items: baseline; }
.stop b { width: 3.2rem; font-variant-numeric: tabular-nums; }
.stop small { margin-inline-start: auto; }
.aboard { padding: 0.3rem 0 0.3rem 3.2rem; font-size: 0.8rem; color: var(--muted-foreground); }
.change { margin-block: 0.6rem; padding: 0.35rem 0.7rem; border-radius: var(--radius); background: var(--paper); font-size: 0.8rem; }

@media (width < 26rem) {
  .itinerary { padding: 0.75rem; }
  .week small { max-width: 6.5rem; justify-self: center; line-height: 1.2; text-wrap: balance; }
}
