.example { padding: 0.25rem; container-type: inline-size }
.example h2 { font-size: 1.6rem }
.outcome { margin-top: 1rem; padding: 0.625rem 0.75rem; border-radius: 0.5rem; background: var(--desk); font: 1.125rem/1.35 var(--font-serif) }
.aside { margin: 0.75rem 0.75rem 0; color: var(--muted-foreground); font-size: 0.8125rem }

ol { margin: 0.5rem 0 0; padding: 0; font-variant-numeric: tabular-nums }
li { display: grid; grid-template-columns: minmax(0, 1fr) auto; gap: 0 1rem; margin: 0; padding: 0.45rem 0.75rem }
li + li { border-top: 1px solid var(--grid) }
small { grid-column: 1 / -1; padding-left: 1em; text-indent: -1em; color: var(--muted-foreground) }

li:not([data-role="working"]) { margin-top: 0.25rem; border: 0; border-radius: 0.5rem }
li:not([data-role="working"]) + li { border: 0 }
li:not([data-role="working"]) div { font-weight: 650 }
[data-role="transfer"] { background: color-mix(in srgb, var(--cover) 10%, transparent) }
[data-role="lapse"] { background: color-mix(in srgb, var(--returned) 14%, transparent) }
[data-role="uncovered"] { background: color-mix(in srgb, var(--uncovered) 10%, transparent) }

/* A grid, so that a label can take a line of its own where the sums leave it no room. */
table { grid-column: 1 / -1; display: grid; grid-template-columns: minmax(0, 1fr) repeat(2, minmax(5.75rem, auto)); gap: 0.125rem 0.5rem; margin: 0.25rem 0 0; font-size: 0.75rem; line-height: 1.3 }
thead, tbody, tr { display: contents }
th, td { padding: 0; border: 0; background: none; color: inherit; font: inherit; white-space: normal }
td, thead th { text-align: right; white-space: nowrap }
thead, .held, th span { color: var(--muted-foreground) }
th span { display: inline-block }
.held th { padding-left: 0.75em }

@container (width < 24rem) {
  table.large { grid-template-columns: 1fr auto }
  .large :is(tbody th, thead td) { grid-column: 1 / -1 }
}

@container (width < 19rem) {
  table { grid-template-columns: 1fr minmax(5.75rem, auto) }
  tbody th, thead td { grid-column: 1 / -1 }
}
