.redline { font-family: var(--font-serif); font-size: 1rem }
.redline :global([data-kind="Section heading"]) { font-weight: 700 }
