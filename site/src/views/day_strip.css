.days {
  display: grid;
  grid-template-columns: var(--gutter) repeat(5, minmax(0, 1fr));
  align-items: center;
  padding-inline: var(--row-padding);
  font-size: 0.82rem;
  line-height: 1.2;
}

small { display: block; font-size: 0.66rem; color: var(--muted-foreground); }
.drops { font-size: 0.66rem; font-style: italic; }

button {
  display: block;
  padding: 0.25rem 0;
  border: 1px solid transparent;
  border-radius: 0.5rem;
  text-align: center;
  white-space: normal;
  cursor: pointer;
}

button:hover:enabled { background: var(--secondary); }
button[aria-pressed="true"]:enabled { border-color: var(--primary); background: var(--selected); }

@media (width < 52rem) {
  .days { grid-template-columns: auto repeat(5, minmax(0, 1fr)); }
  .days > small { margin-inline-end: 0.5rem; }
}
