.call-list { display: grid; grid-template-columns: minmax(0, 1fr); gap: 0.75rem; --background: var(--paper) }

/* A name of any length wraps, so that the other columns keep their room. */
.firm { overflow-wrap: anywhere }
.row-link, .amount { white-space: nowrap }

/* Beside the sheet, there's no room for the table's own least width, or its gap after the dates. */
@media (min-width: 56rem) {
  .call-list :global(tr > :nth-child(2)) { min-width: 5rem; padding-left: 0.5rem }
  .firm { display: block; padding-block: 0.25rem }

  /* A fifth column has to fit in the same room. */
  .call-list.with-times :global(tr > *) { min-width: 0; padding-inline: 0.25rem; font-size: 0.8125rem }
  .with-times .firm { min-width: 3.25rem }
}
