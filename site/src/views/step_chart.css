.chart { display: grid; grid-template-columns: auto minmax(0, 1fr); gap: 0.15rem 0.3rem; }
small { font-size: 0.72rem; color: var(--muted-foreground); }
.up { writing-mode: vertical-rl; rotate: 180deg; text-align: center; }
.along { grid-column: 2; display: flex; justify-content: space-between; gap: 0.5rem; padding-right: 1rem; text-align: center; }

/* The line only climbs, so there's room for a label below and to the right of each dot. */
.frame { padding: 0.6rem 2.75rem 1.2rem 0.9rem; border: solid var(--input); border-width: 0 0 1px 1px; }
.plot { position: relative; height: 7rem; }
.plot > * { position: absolute; }

svg { width: 100%; height: 100%; overflow: visible; }
line { stroke: var(--input); stroke-width: 2; vector-effect: non-scaling-stroke; }
line.bargain { stroke: var(--primary); stroke-width: 5; }

.dot, .ring { translate: -50% -50%; }
.dot { width: 0.55rem; height: 0.55rem; border-radius: 50%; background: var(--foreground); }
.dot.bargain { width: 0.75rem; height: 0.75rem; background: var(--primary); }
.ring, .yours::before { width: 1.15rem; height: 1.15rem; border: 2px solid var(--night-ink); border-radius: 50%; }
.tag { margin: 0.3rem 0 0 0.4rem; font-size: 0.72rem; font-weight: 600; line-height: 1; }

.legend { grid-column: 2; display: flex; flex-wrap: wrap; gap: 0.15rem 1rem; }
.legend span { display: flex; align-items: center; gap: 0.35rem; }
.legend span::before { content: ""; }
.best-value { font-weight: 700; color: var(--primary-text); }
.best-value::before { width: 1.15rem; height: 5px; background: var(--primary); }
