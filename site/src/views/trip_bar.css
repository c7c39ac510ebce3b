.trip-bar {
  --day: #f5d587;
  --night: #3d4796;
  display: grid;
  grid-template: "outbound stay inbound total actions" / 13.5rem minmax(0, 1fr) 13.5rem 5.5rem auto;
  align-items: center;
  gap: 0.5rem 1rem;
  padding: 0.6rem 1.25rem;
  background: #141d3d;
  color: white;
  font-size: 0.9rem;
  line-height: 1.3;
}

small { display: block; font-size: 0.72rem; color: #c3cdea; }

.slot {
  display: flex;
  align-items: center;
  justify-content: space-between;
  padding: 0.35rem 0.35rem 0.35rem 0.7rem;
  border: 1px dashed #ffffff55;
  border-radius: 0.6rem;
  color: #c3cdea;
}

.slot-outbound { grid-area: outbound; }
.slot-inbound { grid-area: inbound; }
.filled { border: 1px solid #ffffff30; background: #26345e; color: white; }

.stay { grid-area: stay; display: grid; gap: 0.25rem; text-align: center; }
.hint { color: #ffb787; }
.total { grid-area: total; text-align: end; }
.total b { font-size: 1.4rem; line-height: 1.1; }
.actions { grid-area: actions; display: flex; gap: 0.5rem; }
.actions button:not(.primary) { background: #33437a; color: white; }
.pin-button { min-width: 6.25rem; }
.actions button:disabled { opacity: 0.45; }

@media (width < 70rem) {
  .trip-bar { grid-template-columns: 11.5rem minmax(0, 1fr) 11.5rem auto auto; gap: 0.35rem 0.5rem; font-size: 0.75rem; }
  .slot { padding-block: 0.15rem; padding-inline: 0.5rem 0; white-space: nowrap; }
  .stay :global(.ribbon) { display: none; }
}

@media (width < 52rem) {
  .trip-bar { display: flex; flex-wrap: wrap; padding: 0.5rem; }
  .slot { order: -1; flex: 1 0 45%; }
  .stay { flex: 1 0 4rem; text-align: start; }
  .total b { font-size: 1.15rem; }
  .pin-button { min-width: 0; }
}

@media (width < 23rem) {
  .actions { gap: 0.35rem; }
  .actions button { padding-inline: 0.45rem; }
}
