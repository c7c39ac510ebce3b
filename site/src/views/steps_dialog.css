.opener { height: auto; padding-block: 0.35rem; border: 1px solid var(--primary); border-radius: 0.75rem; background: var(--card); color: var(--primary-text); font-weight: 650; line-height: 1.25; white-space: normal; }
.opener:hover { background: var(--selected); }

/* Its top stays put, so that the choices don't move as the steps come and go. */
.steps { width: 66rem; max-width: calc(100vw - 1rem); max-height: calc(100dvh - 2rem); margin-top: 1rem; }
.options { display: flex; flex-wrap: wrap; align-items: center; gap: 0.5rem 1.25rem; }
.options label { font-weight: 400; }
.summary { color: var(--muted-foreground); }
.verdict { margin-top: 0.5rem; padding: 0.5rem 0.75rem; border-radius: var(--radius); background: var(--paper); }
.beaten { background: var(--success-soft); }

/* Where the table's columns wouldn't all fit, this is narrow enough to turn its rows into cards. */
@media (width < 62rem) {
  .steps { width: 36rem; }
}

@media (width < 26rem) {
  .opener { max-width: 5.75rem; padding-inline: 0.25rem; font-size: 0.8rem; }
  .opener :global(svg) { display: none; }
  .steps { padding: 0.75rem; }
}
