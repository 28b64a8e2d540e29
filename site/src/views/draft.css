.panel { position: relative }
.tools { position: absolute; top: 1.125rem; right: 1rem; z-index: 1 }

.paper { padding: 0.25rem; font-family: var(--font-serif); font-size: 1rem; line-height: 1.4 }
.paper h2 { font-size: 1.6rem }
.parties { font-style: italic; color: var(--muted-foreground) }

.stamp {
  float: right;
  margin: 0.25rem;
  padding: 0.125rem 0.5rem;
  border: 2px solid;
  border-radius: 0.25rem;
  color: var(--uncovered);
  font: 700 0.75rem/1.5 var(--font-sans);
  letter-spacing: 0.15em;
  text-transform: uppercase;
  rotate: 5deg;
}

h3 { margin-top: 1.125rem; padding-bottom: 0.25rem; border-bottom: 1px solid var(--border); font-size: 1.0625rem }
ol { margin: 0.25rem 0 0; padding: 0 }
li { display: grid; grid-template-columns: 2.375rem minmax(0, 1fr); margin: 0; padding: 0.2rem 0; border-radius: 0.25rem }
.line-number { color: var(--muted-foreground) }
.caution { margin-top: 1.25rem; font-size: 0.875rem; font-style: italic; color: var(--muted-foreground) }

@media screen and (prefers-reduced-motion: no-preference) {
  li { animation: fresh 1.2s ease-out }
}

@keyframes fresh { from { background: #f2c94c50 } }
