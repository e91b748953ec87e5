@import "stet/look";

@palette { color: #a8462a; gray: warm }

:root {
  --font-heading: "Iowan Old Style", "Palatino Linotype", Palatino, Georgia, "Liberation Serif", serif;
  --background: light-dark(#fbf8f3, #181513);
  /* The sand tray in which pieces are laid out. */
  --tray: light-dark(#f1e9db, #231f1c);
  --tray-line: light-dark(#bfb09a, #62584e);
}

h1, h2, .brand, .stats dd { font-family: var(--font-heading) }
h1 { font-size: 2.1rem; overflow-wrap: anywhere }
h2 { font-size: 1.3rem }
.brand { font-size: 1.15rem; line-height: 1.05 }

.clay { display: inline-flex; align-items: center; gap: 0.45em }
.form { min-inline-size: 0; font-weight: 600; overflow-wrap: anywhere }

.swatch {
  flex: none;
  inline-size: 0.85em;
  block-size: 0.85em;
  border-radius: 50%;
  box-shadow: 0 0 0 1px var(--tray-line);
  print-color-adjust: exact;
}

.beside-drawing {
  display: grid;
  grid-template-columns: minmax(0, 5fr) minmax(0, 6fr);
  align-items: start;
  gap: 1.5rem 2.5rem;
  margin-block-start: 0.75rem;
}

.beside-drawing > figure { position: sticky; inset-block-start: 4.5rem; margin: 0 }
.beside-drawing .pot { border-radius: 0.8rem }

@media screen and (width < 48rem) {
  .stats { grid-template-columns: repeat(3, auto); gap: 0.5rem 1rem }
  .stats dt { font-size: 0.8rem }
  .stats dd { font-size: 1.25rem }
  .beside-drawing { grid-template-columns: minmax(0, 1fr) }
  .beside-drawing > figure { position: static }
}

@media print {
  :root { --background: white }
  .screen-only, [role="tablist"], figure button { display: none }
  .beside-drawing { grid-template-columns: minmax(0, 1fr) minmax(0, 2fr) }
  .beside-drawing > figure { position: static }
}

.tight { --gap: 0.35rem }
.list > li > div:first-child { flex: 1; min-inline-size: 0; overflow-wrap: anywhere }

.dialog-frame { inline-size: 36rem }
.fields { display: grid; grid-template-columns: repeat(auto-fit, minmax(8.5rem, 1fr)); align-items: start; gap: 0.9rem }
.fields :is(input:not([type="radio"]), select) { inline-size: 100%; min-inline-size: 0 }
