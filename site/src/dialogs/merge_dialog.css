.records { display: grid; grid-template-columns: repeat(auto-fill, minmax(14rem, 1fr)); gap: 0.9rem }
.records > div { min-inline-size: 0; padding: 0.75rem; border: 1px solid var(--tray-line); border-radius: 0.8rem }
.records > .goes { border-style: dashed }
h3, p { margin: 0; overflow-wrap: anywhere }
p { margin-block-end: 0.6rem }
.records :global(.record) { grid-template-columns: auto minmax(0, 1fr); gap: 0.25rem 0.75rem; font-size: inherit }
