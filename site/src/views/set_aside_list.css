.set-aside { padding: 0.5rem 0.25rem 0.5rem 0.75rem; border-radius: 0.5rem; background: var(--desk) }

ol { margin: 0; padding: 0 }
li { display: grid; grid-template-columns: minmax(0, 1fr) auto auto; align-items: center; gap: 0.25rem; margin: 0.375rem 0 0; line-height: 1.3 }
li[aria-current="true"] { color: var(--cover) }
small { display: block }
.bring-back { background: var(--paper) }
