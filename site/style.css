@import "stet/look";

@palette { color: #0f6b6b; gray: warm }

:root {
  --font-size: 0.875rem;
  --font-serif: "Iowan Old Style", Charter, "Palatino Linotype", Georgia, "Liberation Serif", serif;
  --font-heading: var(--font-serif);
  --desk: light-dark(#f3f0e9, #131211);
  --paper: light-dark(#fff, #1e1d1b);
  --grid: light-dark(#eeebe5, #2b2a27);
  --cover: light-dark(#0f7a78, #4fc4bd);
  --cover-fill: light-dark(#2a9d9438, #4fc4bd38);
  --uncovered: light-dark(#bf3f17, #ff9068);
  --uncovered-fill: light-dark(#f2703fb0, #f2703fa8);
  --awaited: light-dark(#5c1a05, #ffe9df);
  --pinned: light-dark(#6b46c1, #b9a1f5);
  --returned: light-dark(#9a6b12, #e0b252);
}

html, body { background: var(--desk) }
h1, h2, h3, p { margin: 0 }

.page { max-width: 110rem; margin-inline: auto; padding: 0 1rem 1rem }

.masthead { display: flex; flex-wrap: wrap; align-items: center; gap: 0.25rem 1.25rem; padding: 0.75rem 0.25rem }
.masthead h1 { display: flex; align-items: center; gap: 0.5rem; font-size: 1.5rem }
.masthead h1 svg { color: var(--cover) }
.masthead .tools { flex-wrap: wrap; gap: 0.375rem }
.masthead p { flex: 1 1 18rem; color: var(--muted-foreground) }

.desk { display: grid; gap: 1rem; align-items: start }

.panel {
  min-width: 0;
  padding: 1rem 1.25rem;
  border: 1px solid var(--border);
  border-radius: 0.75rem;
  background: var(--paper);
  overflow-wrap: break-word;
}
.panel h2 { font-family: var(--font-serif); font-size: 1.3rem }
.panel > :is(header, footer) { display: flex; flex-wrap: wrap; align-items: center; justify-content: space-between; gap: 0.5rem 1rem }
.panel [role="tabpanel"] { padding-top: 0.875rem }

.tools { display: flex; align-items: center; gap: 0.125rem }
.year { display: grid; grid-template-columns: minmax(0, 1fr); gap: 0.75rem }
.year .segmented { flex-wrap: wrap; max-width: 100% }
.papers { display: grid; grid-template-columns: repeat(auto-fit, minmax(min(26rem, 100%), 1fr)); gap: 1rem; align-items: start }

@media screen and (width < 56rem) {
  /* A field that gets the focus mustn't be left under the form's small chart. */
  html { scroll-padding-top: 7rem }
  .page { padding-inline: 0.5rem }
  .panel { padding-inline: 0.875rem }
}

@media screen and (min-width: 56rem) {
  .desk { grid-template-columns: 21rem minmax(0, 1fr) }

  /* The form scrolls by itself, so that the chart stays in view while any term is changed. */
  .form { grid-area: 1 / 1 / span 2; position: sticky; top: 1rem; max-height: calc(100dvh - 4.5rem); overflow-y: auto; scrollbar-width: thin }
}

@media screen {
  .print-only { display: none }
}

@media print {
  html, body { background: none; print-color-adjust: exact }
  .page :is(.masthead, .form, .tools, .day-buttons, .segmented, .screen-only, [role="tablist"], [type="range"]) { display: none !important }
  .desk, .papers { display: block }
  .panel { padding: 0 0 1.5rem; border: 0 }
  .example, .paper li { break-inside: avoid }
}
