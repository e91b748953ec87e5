.choice { display: grid; grid-template-columns: minmax(0, 1fr) auto; align-items: end; gap: 0.4rem }
.fields:has(.choice) { grid-template-columns: repeat(auto-fit, minmax(14rem, 1fr)) }
textarea { min-block-size: 2.5rem }
.row { gap: 0.4rem 1rem }
