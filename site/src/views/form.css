.form, .group { display: grid; grid-template-columns: minmax(0, 1fr); align-content: start }
.form { gap: 0.875rem }
.group { gap: 0.25rem; padding-top: 0.75rem; border-top: 1px solid var(--border) }
.group > small { margin-bottom: 0.25rem; line-height: 1.35 }

h3 { color: var(--cover); font-size: 0.75rem; letter-spacing: 0.07em; text-transform: uppercase }
select { width: 100%; min-width: 0; min-height: 2rem; padding-block: 0; text-overflow: ellipsis }
.group > select { margin-bottom: 0.375rem }
.inline { display: flex; align-items: center; gap: 0.75rem; margin-bottom: 0.375rem; white-space: nowrap }
.name { flex: 0 1 11.5rem; min-width: 0; min-height: 2rem; margin-left: auto }

.segmented { width: 100% }
.segmented button { flex: 1 }
.measures { display: grid; gap: 0.125rem; padding-left: 0.625rem; border-left: 2px solid var(--border) }
.note { color: var(--returned); line-height: 1.35 }
