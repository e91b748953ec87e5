.example { gap: 0.2rem 0.6rem; padding: 0.55rem 0.9rem; border-radius: var(--radius); background: var(--tray) }
.alert { display: flex; flex-wrap: wrap; align-items: center; gap: 0.6rem }
.copy { flex-basis: 100% }
.copy + .copy { padding-block-start: 0.6rem; border-block-start: 1px solid var(--tray-line) }
