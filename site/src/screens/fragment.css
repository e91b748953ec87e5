h2 { margin-block-start: 1rem }
