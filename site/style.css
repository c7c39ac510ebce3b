@import "stet/look";

@palette { color: #c2491d; gray: warm }

:root {
  --font-heading: "Iowan Old Style", "Palatino Linotype", Palatino, Georgia, serif;
  --row-padding: 0.9rem;
  --paper: light-dark(#f6f2ea, #12131a);
  --night-ink: light-dark(#4248a8, #aab2ff);
}

body { background: var(--paper); }
