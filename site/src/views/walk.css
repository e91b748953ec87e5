ol, ul, li, p, h3 { margin: 0; padding: 0; list-style: none }
h3 { font-size: 1rem }
.place, .progress { color: var(--muted-foreground); font-size: 0.85rem }

.stop {
  display: grid;
  grid-template-columns: minmax(6rem, 1fr) 3.4fr;
  padding-block: 0.3rem;
  border-block-start: 1px solid var(--border);
  overflow-wrap: anywhere;
  break-inside: avoid;
}

.stop > div { padding-block-start: 0.35rem }
.pick { display: flex; align-items: center; gap: 0.7rem; padding: 0.25rem 0.6rem; border-radius: var(--radius) }
.pick > div { flex: 1; line-height: 1.3 }
.pick.pointed-at { background: var(--tray) }
.pick input { inline-size: 1.4rem; block-size: 1.4rem }

.marker {
  flex: none;
  display: grid;
  place-items: center;
  inline-size: 1.6rem;
  block-size: 1.6rem;
  border: 1px solid var(--foreground);
  border-radius: 50%;
  font-size: 0.75rem;
  font-weight: 600;
}

.pick:has(:checked) .marker { background: var(--foreground); color: var(--background) }
