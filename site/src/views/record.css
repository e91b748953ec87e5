.record { display: grid; grid-template-columns: 6rem minmax(0, 1fr); gap: 0.55rem 1rem; margin: 0; font-size: 1rem }
.record dt { margin: 0; color: var(--muted-foreground); font: inherit }
.record dd { margin: 0; white-space: pre-line; overflow-wrap: anywhere }
