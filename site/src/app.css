/* The page fills the window, so that each list scrolls by itself and both stay in sight. It grows
   past the window if the lists would otherwise have no room. */
.app { display: grid; grid-template: auto 1fr auto / minmax(0, 1fr); min-height: max(100dvh, 36rem); }

.masthead {
  display: flex;
  flex-wrap: wrap;
  align-items: center;
  justify-content: space-between;
  gap: 0.75rem 1.5rem;
  padding: 0.7rem 1.25rem 0.8rem;
  background: linear-gradient(100deg, #111a38, #1b2750 60%, #43305c);
  color: white;
}

h1 { font-size: 1.6rem; font-weight: 500; }
h1 em { color: #ffb787; }
hgroup p { margin: 0; font-size: 0.8rem; color: #c3cdea; }

main { display: flex; gap: 1rem; padding: 0.85rem 1.25rem; }

.controls {
  flex: none;
  display: grid;
  grid-template-columns: minmax(0, 1fr);
  align-content: start;
  gap: 0.85rem;
  width: 15.5rem;
  margin: -0.25rem;
  padding: 0.25rem;
  /* The filters scroll, and don't make the page grow. */
  contain: size;
  overflow-y: auto;
  scrollbar-width: thin;
}

.lists {
  flex: 1;
  display: grid;
  grid-template: minmax(0, 1fr) / repeat(2, minmax(0, 1fr));
  gap: 0.85rem;
  min-width: 0;
  min-height: 0;
  padding: 0;
}

.without-trips { grid-template-rows: auto minmax(0, 1fr); }

.toolbar { display: none; align-items: center; justify-content: space-between; gap: 1rem; }
.toolbar > button { border: 1px solid var(--input); background: var(--card); }

/* The filters go behind a button, all but the dinner switch. */
@media (width < 70rem) {
  aside { display: none; }
  main { display: grid; grid-template: auto minmax(0, 1fr) / auto 1fr; gap: 0.5rem; padding-top: 0.5rem; }
  .controls { display: flex; gap: 0.5rem; width: auto; contain: none; overflow: visible; }
  .toolbar { display: flex; }
  .lists { grid-column: 1 / -1; }
}

@media (width >= 52rem) {
  .toolbar :global([role="tablist"]) { display: none; }
}

/* A phone shows one list at a time, and the whole page scrolls. reach.css has what stays put. */
@media (width < 52rem) {
  .app { min-height: 100dvh; }
  .masthead { padding-inline: 0.75rem; }
  main { display: flex; flex-direction: column; gap: 0; padding: 0.5rem 0.5rem 0.85rem; }
  .controls > :global(*) { flex: auto; }
  .toolbar, .dock { background: var(--paper); }
  .lists { grid-template-columns: minmax(0, 1fr); }
  .front-outbound :global(#inbound), .front-inbound :global(#outbound) { display: none; }
}

/* The smallest phones give up some room here, so that the first journey is in sight. */
@media (width < 23rem) {
  .masthead { row-gap: 0.25rem; padding-block: 0.35rem 0.5rem; }
  h1 { font-size: 1.25rem; }
  .advice { display: none; }
  main { padding-top: 0.35rem; }
}
