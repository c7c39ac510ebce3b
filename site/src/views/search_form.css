.search {
  position: relative;
  display: grid;
  grid-template-columns: 12.5rem auto 12.5rem 9.5rem 9.5rem;
  align-items: end;
  gap: 0.5rem;
}

label { gap: 0.15rem; min-width: 0; font-size: 0.75rem; color: #c3cdea; }

select, input, .swap {
  min-width: 0;
  border-color: #ffffff45;
  background-color: #26345e;
  color: white;
  font-size: 0.9rem;
}

select, input { width: 100%; }

.problem {
  position: absolute;
  inset: calc(100% + 0.4rem) 0 auto auto;
  z-index: 10;
  padding: 0.4rem 0.75rem;
  border-radius: var(--radius);
  background: #ffe3dc;
  color: #8a1c00;
  box-shadow: 0 4px 14px #0004;
}

@media (width < 52rem) {
  .search { width: 100%; grid-template-columns: minmax(0, 1fr) auto minmax(0, 1fr); column-gap: 0.3rem; }
  .last { grid-column: 3; }
}

@media (width < 23rem) {
  .search { row-gap: 0.25rem; }
}
