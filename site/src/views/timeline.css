.ruler { display: grid; grid-template-columns: var(--gutter) 1fr; font-size: 0.66rem; line-height: 1.1rem; }
.sky { position: relative; overflow: hidden; border-radius: 3px; background: var(--day); }
.track { position: relative; display: block; height: 0.95rem; font-size: 0.62rem; font-weight: 650; line-height: 0.95rem; }

.sky > *, .track > * { position: absolute; inset-block: 0; container-type: inline-size; }

@media (prefers-reduced-motion: no-preference) {
  .track > * { transition: left 0.25s, width 0.25s; }
}

.night { background: var(--night); }
.tick { right: 0; border-left: 1px solid light-dark(#0004, #fff5); text-indent: 3px; }
.midnight { border-color: currentColor; font-weight: 700; }

.flight { border-radius: 3px 0.5rem 0.5rem 3px; background: var(--airline); color: white; text-align: center; }

.wait {
  background: linear-gradient(var(--input), var(--input)) center / 100% 1px no-repeat;
  color: var(--muted-foreground);
  text-align: center;
}

.wait span { padding: 0 3px; border-radius: 3px; background: var(--row-background, var(--card)); }
.overnight, .overnight span { background: var(--night); color: var(--night-ink); }

.ribbon { position: relative; display: grid; }
.ribbon .sky { position: absolute; inset-block: 0; }
.ribbon .track { grid-area: 1 / 1; pointer-events: none; }
.ribbon .track > * { pointer-events: auto; transition: none; }

/* A label is left out where it wouldn't fit. */
@container (width < 2.35rem) {
  .flight span, .wait span, .tick span { display: none; }
}
