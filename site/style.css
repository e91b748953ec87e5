@import "stet/look";

@palette { color: #a8462a; gray: warm }

:root {
  --font-heading: "Iowan Old Style", "Palatino Linotype", Palatino, Georgia, "Liberation Serif", serif;
  --background: light-dark(#fbf8f3, #181513);
  /* The sand tray in which pieces are laid out. */
  --tray: light-dark(#f1e9db, #2a2521);
  --tray-line: light-dark(#bfb09a, #62584e);
}

h1, h2, .brand, .stats dd { font-family: var(--font-heading) }
h1 { font-size: 2.1rem; overflow-wrap: anywhere }
h2 { font-size: 1.3rem }
.brand { font-size: 1.15rem }

.clay { display: inline-flex; align-items: center; gap: 0.45em }

.swatch {
  flex: none;
  inline-size: 0.85em;
  block-size: 0.85em;
  border-radius: 50%;
  box-shadow: 0 0 0 1px var(--tray-line);
  print-color-adjust: exact;
}
