.dig h2 { margin: 0.5rem 0 0.6rem }

/* A dig's layers are stacked like the soil in the side of its trench. */
.stratum { overflow: hidden; background: var(--tray); break-inside: avoid }
.stratum:nth-of-type(3n + 2) { background: color-mix(in oklab, var(--tray) 82%, var(--tray-line)) }
.stratum:nth-of-type(3n) { background: color-mix(in oklab, var(--tray) 64%, var(--tray-line)) }
.stratum:first-of-type { border-start-start-radius: 0.8rem; border-start-end-radius: 0.8rem }
.stratum:last-of-type { border-end-start-radius: 0.8rem; border-end-end-radius: 0.8rem }

.stratum > button {
  display: grid;
  grid-template-columns: auto 15rem 1fr auto;
  align-items: center;
  gap: 0.4rem 0.9rem;
  inline-size: 100%;
  padding: 0.8rem 1.2rem 0.8rem 0.9rem;
  border-radius: 0;
  outline-offset: -3px;
}

.name, .tally { display: grid; overflow-wrap: anywhere }
.name b { font-size: 1rem }
.tally { text-align: end }
.count { font: 700 1.5rem/1.15 var(--font-heading) }
.stratum > button small { color: inherit; opacity: 0.8 }

.pots { display: flex; flex-wrap: wrap; align-items: center }
.pots svg { inline-size: 2.1rem; block-size: 2.1rem; fill: currentColor; stroke: var(--foreground); stroke-width: 0.7 }

.working { margin: 0 0.6rem 0.6rem; padding: 0.6rem 1rem 1rem; border-radius: 0.5rem; background: var(--background) }

.working :global(h3) { margin-block: 0.6rem 0 }

@media (width < 48rem) {
  .stratum > button { grid-template-columns: auto 1fr auto }
  .pots { grid-area: 2 / 2 / 3 / 4 }
}
