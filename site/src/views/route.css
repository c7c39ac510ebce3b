.overnight { font-weight: 600; color: var(--night-ink); }
