.no-trips {
  grid-column: 1 / -1;
  display: grid;
  place-content: safe center;
  justify-items: center;
  gap: 0.6rem;
  padding: 1.5rem 1rem;
  overflow-y: auto;
  border: 1px dashed var(--input);
  border-radius: 0.9rem;
  text-align: center;
}

.no-trips > :global(svg) { width: 2.5rem; height: 2.5rem; color: var(--primary-text); }
h3 { font: 500 1.5rem var(--font-heading); }
p { color: var(--muted-foreground); }
button { height: auto; padding-block: 0.35rem; border: 1px solid var(--input); background: var(--card); white-space: normal; }
