.pot { display: block; inline-size: 100%; block-size: auto; background: var(--tray) }
.lip, .shoulder { fill: none; stroke: var(--tray-line); stroke-dasharray: 3 5; stroke-width: 1.3 }
.shoulder { opacity: 0.5 }
.wheel-mark { fill: none; stroke: var(--tray); opacity: 0.16; pointer-events: none }

.sherd {
  --shade: 100%;
  fill: color-mix(in oklab, currentColor var(--shade), white);
  stroke: var(--tray);
  stroke-width: 2.6;
  stroke-linejoin: round;
}

.shade-1 { --shade: 93% }
.shade-2 { --shade: 86% }
.sherd.rim { fill: color-mix(in oklab, currentColor 86%, light-dark(black, white)) }
