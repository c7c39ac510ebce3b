.panel { display: grid; grid-template-columns: minmax(0, 1fr); gap: 0.85rem; font-size: 0.85rem; }
section { display: grid; grid-template-columns: minmax(0, 1fr); gap: 0.4rem; }
label { font-size: inherit; font-weight: 400; }
input[type="range"] { display: block; width: 100%; }
.panel :global(input[type="range"]) { height: 1.5rem; min-height: 0; }

h3 {
  font: 700 0.68rem var(--font-sans);
  letter-spacing: 0.06em;
  text-transform: uppercase;
  color: var(--muted-foreground);
}

.dinner {
  display: flex;
  align-items: center;
  gap: 0.55rem;
  width: auto;
  padding: 0.55rem 0.65rem;
  border: 1px solid var(--border);
  border-radius: 0.75rem;
  background: var(--card);
  font-size: 0.85rem;
  line-height: 1.25;
}

.dinner:has(:checked) { border-color: var(--primary); background: var(--selected); }
.dinner span { flex: 1; }
.dinner small { display: block; color: var(--muted-foreground); }

.reading { display: flex; align-items: center; justify-content: space-between; }
.reading b { font-weight: 400; font-variant-numeric: tabular-nums; color: var(--muted-foreground); }
.reading b.set { font-weight: 650; color: var(--primary-text); }

.segmented { display: flex; width: auto; }
.segmented button { flex: 1; }

@media (width < 23rem) {
  .dinner { gap: 0.25rem; padding: 0.25rem 0.5rem; font-size: 0.78rem; }
}
