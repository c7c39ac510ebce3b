/* reach.css relies on how tall a row is, so change it there too if you change it here. */
li {
  --row-background: var(--card);
  margin: 0;
  border-top: 1px solid var(--border);
  background: var(--row-background);
  /* Laying out the rows that are out of sight took most of the time as a slider moved. */
  content-visibility: auto;
  contain-intrinsic-block-size: auto var(--usual-row-height);
}

li:hover { --row-background: var(--muted); }

li.picked {
  --row-background: var(--selected);
  box-shadow: inset 4px 0 var(--primary), 0 0 10px #0002;
}

li.partner {
  --row-background: var(--success-soft);
  box-shadow: inset 4px 0 var(--success-mark), 0 0 10px #0002;
}

.match { overflow: hidden; font-size: 0.72rem; font-weight: 700; text-overflow: ellipsis; color: var(--success); }

.journey {
  position: relative;
  display: grid;
  grid-template-columns: minmax(0, 1fr);
  gap: 0.15rem;
  width: 100%;
  padding: 0.45rem var(--row-padding) 0.45rem calc(var(--row-padding) + var(--gutter));
  border-radius: 0;
  background: none;
  outline-offset: -2px;
  font-variant-numeric: tabular-nums;
  text-align: start;
  cursor: pointer;
}

.tick-box {
  position: absolute;
  inset: calc(50% - 0.6rem) auto auto var(--row-padding);
  display: grid;
  place-content: center;
  width: 1.2rem;
  height: 1.2rem;
  border: 1.5px solid var(--input);
  border-radius: 50%;
}

.tick-box :global(svg) { width: 0.8rem; height: 0.8rem; stroke-width: 3.5; }
li:hover .tick-box { border-color: var(--primary); }
.picked .tick-box { border-color: var(--primary); background: var(--primary); color: var(--primary-foreground); }

.headline { display: flex; align-items: baseline; gap: 0.65rem; white-space: nowrap; }
.times b { font-size: 1.05rem; font-weight: 650; }
small { font-size: 0.75rem; font-weight: 400; color: var(--muted-foreground); }
.other-day { font-weight: 700; color: var(--primary-text); }
.takes { font-size: 0.85rem; color: var(--muted-foreground); }
.price { margin-inline-start: auto; font-size: 1.1rem; font-weight: 700; }

.notes {
  display: flex;
  flex-wrap: wrap;
  gap: 0 0.75rem;
  font-size: 0.75rem;
  color: var(--muted-foreground);
}

.together { margin-inline-start: auto; text-align: end; }
.there { margin-inline-end: 0.2rem; white-space: nowrap; font-weight: 600; color: var(--foreground); }
.pairing, .route :global(.overnight) { white-space: nowrap; }
.saving { font-weight: 700; color: var(--success); }

@media (width < 52rem) {
  .match { display: none; }
  .headline { flex-wrap: wrap; gap: 0 0.4rem; }
  .times b, .price { font-size: 0.95rem; }
  .takes { font-size: 0.75rem; }
}
