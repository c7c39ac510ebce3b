.comparison { width: 72rem; max-width: calc(100vw - 1.5rem); }

.outline { display: grid; gap: 0.25rem; width: 100%; padding-block: 0.3rem; }
.ends { display: flex; flex-wrap: wrap; justify-content: space-between; column-gap: 1rem; font-weight: 600; }
small, .key { font-size: 0.78rem; font-weight: 400; color: var(--muted-foreground); }
.best { font-weight: 700; color: var(--success); }
