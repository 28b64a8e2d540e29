.redline { font-family: var(--font-serif); font-size: 1rem }
.redline :global([data-kind="Section heading"]) { font-weight: 700 }

/* The view would take a line's direction from its first letter, which may be a name's. */
.redline :global([dir]) { direction: ltr }

/* A name that's struck out mustn't trade places with what follows it. */
.redline :global(:is(del, ins)) { unicode-bidi: isolate }
