.pin-board { display: flex; align-items: center; gap: 0.75rem; margin-top: -0.35rem; padding: 0 1.25rem 0.5rem; }
h2 { display: flex; align-items: center; gap: 0.3rem; font-size: 0.85rem; }
ul { display: flex; gap: 0.5rem; margin: 0; padding: 0; overflow-x: auto; list-style: none; scrollbar-width: thin; }

.pin {
  flex: none;
  display: flex;
  align-items: center;
  margin: 0;
  padding-inline-end: 0.2rem;
  border: 1px solid var(--border);
  border-radius: 0.6rem;
  background: var(--card);
}

.shown { border-color: var(--primary); background: var(--selected); }
.show { display: block; padding: 0.3rem 0.4rem 0.3rem 0.7rem; outline-offset: -2px; font-size: 0.85rem; line-height: 1.25; text-align: start; cursor: pointer; }
small { display: block; font-size: 0.72rem; color: var(--muted-foreground); }
.pin-board > button { flex: none; border: 1px solid var(--input); background: var(--card); }

@media (width < 52rem) {
  .pin-board { gap: 0.5rem; margin: 0; padding: 0.35rem 0.5rem; border-top: 1px solid var(--border); }
  h2 { display: none; }
}

/* Two pins fit side by side at 390 pixels. Each has its figures on top, and its × beside the rest. */
@media (width < 40rem) {
  .pin-board, ul { gap: 0.25rem; }
  .pin { position: relative; flex: 1 0 9.25rem; align-items: stretch; max-width: max-content; padding: 0; }
  .show { flex: 1; padding: 0.25rem 0.4rem; font-size: 0.78rem; white-space: normal; }
  small { min-height: 1.75rem; padding-inline-end: 1.3rem; font-size: 0.68rem; }
  .pin .icon { position: absolute; inset-block-end: 0; inset-inline-end: 0; }
  .pin-board > button { flex-direction: column; gap: 0.1rem; height: auto; padding: 0.4rem 0.2rem; font-size: 0.68rem; }
}

/* A touch screen has a larger ×, which mustn't reach the price. */
@media (width < 40rem) and (pointer: coarse) {
  small { min-height: 2.1rem; }
}
