b { font-size: 1.05rem; font-variant-numeric: tabular-nums; }
small { display: block; font-size: 0.75rem; font-weight: 400; color: var(--muted-foreground); }
.better { font-weight: 700; color: var(--success); }
:global(tr):has(.better) { --row-background: var(--success-soft); }
.other-date { display: block; width: fit-content; white-space: normal; }

.uses { display: flex; gap: 0.4rem; }
.uses button { width: 4rem; padding-inline: 0; }
.uses button[aria-disabled="true"] { opacity: 1; background: var(--selected); color: var(--primary-text); }
