.itinerary { width: 52rem; max-width: calc(100vw - 1.5rem); }
header { display: flex; align-items: center; justify-content: space-between; gap: 1rem; }
h3 { margin-bottom: 0.6rem; }
small { font-size: 0.78rem; font-weight: 400; color: var(--muted-foreground); }

.legs {
  display: grid;
  grid-template-columns: repeat(auto-fit, minmax(min(19rem, 100%), 1fr));
  gap: 1.25rem 2.5rem;
  margin-block: 0.75rem;
}

.hop { padding-inline-start: 0.8rem; border-inline-start: 5px solid var(--airline); border-radius: 3px; }
.stop { display: flex; flex-wrap: wrap; align-items: baseline; }
.stop b { width: 3.2rem; font-variant-numeric: tabular-nums; }
.stop small { margin-inline-start: auto; }
.aboard { padding: 0.3rem 0 0.3rem 3.2rem; font-size: 0.8rem; color: var(--muted-foreground); }
.change { margin-block: 0.6rem; padding: 0.35rem 0.7rem; border-radius: var(--radius); background: var(--paper); font-size: 0.8rem; }
