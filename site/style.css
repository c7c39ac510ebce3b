@import "stet/look";
@import "./reach.css";

@palette { color: #c2491d; gray: warm }

:root {
  --font-heading: "Iowan Old Style", "Palatino Linotype", Palatino, Georgia, serif;
  --row-padding: 0.9rem;
  --gutter: 2rem;
  --paper: light-dark(#f6f2ea, #0f0e0d);
  --day: light-dark(#fff0c7, #6b5a2a);
  --night: light-dark(#dadef7, #323a78);
  --night-ink: light-dark(#4248a8, #aab2ff);
}

@media (width < 52rem) {
  :root { --row-padding: 0.6rem; --gutter: 1.8rem; }
}

body { background: var(--paper); }
h1, h2, h3, p { margin: 0; }
.toasts { --toasts-inset: auto 1.25rem 8rem auto; }

.airline-heron { --airline: #2f68b8; }
.airline-ibis { --airline: #c0395a; }
.airline-kestrel { --airline: #a8650c; }
.airline-lark { --airline: #2c8054; }
.airline-petrel { --airline: #7a4fbd; }
.airline-tern { --airline: #0d7f8c; }
