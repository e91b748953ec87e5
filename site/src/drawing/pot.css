.pot { display: block; inline-size: 100%; block-size: auto; background: var(--tray) }
.lip, .shoulder { fill: none; stroke: var(--tray-line); stroke-dasharray: 3 5; stroke-width: 1.3 }
.shoulder { opacity: 0.5 }
.wheel-mark { fill: none; stroke: var(--tray); opacity: 0.16; pointer-events: none }

.sherd {
  --shade: 100%;
  fill: color-mix(in oklab, currentColor var(--shade), white);
  stroke: var(--tray);
  stroke-width: 2.6;
  stroke-linejoin: round;
}

.shade-1 { --shade: 93% }
.shade-2 { --shade: 86% }
.sherd.rim { fill: color-mix(in oklab, currentColor 86%, light-dark(black, white)) }
.sherd.pointed-at { fill: color-mix(in oklab, currentColor 55%, #ffe9a8) }
.sherd.faded { opacity: 0.25 }

.join { stroke: var(--ink); stroke-width: 1.3; pointer-events: none }
.join.probable { stroke-dasharray: 3.5 3 }
.join-halo { stroke: var(--paper); stroke-width: 2.8; opacity: 0.6; pointer-events: none }
.pot { --ink: #2b1d16; --paper: #fffaf0 }

.marker { pointer-events: none }
.marker circle { fill: var(--paper); stroke: var(--ink); stroke-width: 0.8 }
.marker text { fill: var(--ink); font-weight: 600; text-anchor: middle; dominant-baseline: central }
.marker.pointed-at circle { fill: var(--ink) }
.marker.pointed-at text { fill: var(--paper) }

figcaption { margin-block-start: 0.6rem; gap: 0.2rem 1rem; font-size: 0.85rem }
.line { display: inline-block; inline-size: 1.6rem; margin-inline-end: 0.4rem; border-block-start: 2px solid; vertical-align: middle }
.line.dashed { border-block-start-style: dashed }
