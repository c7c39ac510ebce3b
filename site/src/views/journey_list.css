.leg {
  display: flex;
  flex-direction: column;
  min-height: 0;
  overflow: hidden;
  border: 1px solid var(--border);
  border-radius: 0.9rem;
  background: var(--card);
}

header {
  display: grid;
  grid-template-columns: minmax(0, 1fr) auto;
  align-items: center;
  gap: 0 0.5rem;
  padding: 0.6rem var(--row-padding) 0.35rem;
}

h2 { display: flex; align-items: baseline; gap: 0.45rem; font-size: 1.25rem; white-space: nowrap; }
h2 :global(svg) { flex: none; align-self: center; color: var(--primary-text); }

h2 small {
  overflow: hidden;
  font: 400 0.85rem var(--font-sans);
  letter-spacing: 0;
  text-overflow: ellipsis;
  color: var(--muted-foreground);
}

.count { grid-column: 1; font-size: 0.78rem; color: var(--muted-foreground); }
.narrowed { font-weight: 600; color: var(--primary-text); }

select { grid-area: 1 / 2 / 3; font-size: 0.82rem; }

.scroller {
  position: relative;
  flex: 1;
  min-height: 0.5rem;
  overflow-y: auto;
  scrollbar-width: thin;
}

.rulers {
  display: grid;
  align-content: center;
  gap: 2px;
  padding-inline: var(--row-padding);
  border-bottom: 1px solid var(--border);
  background: var(--card);
}

ul { margin: -1px 0 0; padding: 0; list-style: none; }

.set-aside {
  display: flex;
  align-items: center;
  justify-content: space-between;
  gap: 0.75rem;
  margin-top: 0.35rem;
  padding: 0.45rem var(--row-padding);
  background: var(--warning-soft);
  font-size: 0.8rem;
}

.set-aside button { flex: none; }

@media (width < 52rem) {
  .leg { overflow: clip; }
  .scroller { overflow: visible; }
  h2 { grid-column: 1 / -1; }
  select { grid-area: 2 / 2; }
}

/* The tab and the form say as much as the heading, so the smallest phones keep it for screen readers. */
@media (width < 23rem) {
  header { padding-block: 0.35rem 0.25rem; }
  h2 { position: absolute; width: 1px; height: 1px; overflow: hidden; clip-path: inset(50%); }
  select { grid-row: 1; }
}
