.redline { font-family: var(--font-serif); font-size: 1rem }
