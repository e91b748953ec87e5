.choice { display: grid; grid-template-columns: minmax(0, 1fr) auto; align-items: end; gap: 0.4rem }
.row { gap: 0.4rem 1rem }
