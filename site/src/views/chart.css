.chart {
  position: relative;
  margin: 1.5rem 0.5rem 0 2.75rem;
  font-size: 0.75rem;
  color: var(--muted-foreground);
  user-select: none;
}

.levels { position: relative; height: clamp(12rem, 29vh, 22rem) }
svg { position: absolute; inset: 0; width: 100%; height: 100% }

/* The frame takes in the strip's own labels, and its days still line up with the chart's. */
.calls { margin: 1.125rem -0.5rem 0 -2.75rem; border-radius: 0.5rem; background: var(--desk) }
.calls > div { padding: 0.25rem 0.5rem 0.625rem 2.75rem }
.calls > div + div { border-top: 2px solid var(--paper) }
.calls b { display: block; margin: 0 0 0.375rem -2.25rem; color: var(--foreground); font-weight: 600; overflow-wrap: anywhere }
.calls svg { overflow: visible }
.bars { position: relative; height: 2.75rem }
.bars::before { content: ""; position: absolute; inset: 50% 0 auto; border-top: 1px solid color-mix(in srgb, var(--foreground) 25%, transparent) }

/* The strip's sums are at the far end of their lines, away from the chart's axis. */
.way { position: absolute; inset-inline: -2.25rem 0; display: flex; align-items: center; gap: 0.375rem; font-size: 0.6875rem; translate: 0 -50% }
.way::after { content: ""; flex: 1; border-top: 1px solid var(--border) }
.way span { order: 1 }
.up { top: 0 }
.down { top: 100% }

path { fill: none; vector-effect: non-scaling-stroke; stroke-linejoin: round }
.debt { stroke: var(--foreground); stroke-width: 1.5 }
.cover { fill: var(--cover-fill) }
.cover-edge { stroke: var(--cover); stroke-width: 1.25 }
.uncovered { fill: var(--uncovered-fill) }
.awaited { fill: var(--awaited) }
.stripes { mask-image: repeating-linear-gradient(135deg, #000 0 1.5px, transparent 1.5px 3.5px) }
.threshold { stroke: var(--foreground); stroke-dasharray: 5 4; opacity: 0.55 }
.pinned { stroke: var(--pinned); stroke-width: 1.75; stroke-dasharray: 2 2 }
.deliveries, .returns { stroke-width: clamp(1.5px, 0.2vw, 3px); stroke-linecap: round }
.deliveries { stroke: var(--cover) }
.returns { stroke: var(--returned) }

@media (prefers-reduced-motion: no-preference) {
  .levels path { transition: d 0.2s ease-out }
}

.tick { position: absolute; inset-inline: 0; border-top: 1px solid var(--grid) }
.tick.zero { border-color: var(--border) }
.tick span { position: absolute; right: calc(100% + 0.5rem); translate: 0 -50% }

.edge { position: absolute; inset-inline: 0.375rem 0; display: flex; align-items: baseline; gap: 0 0.5rem }
.edge[data-firm="theirs"] { top: 0.125rem }
.edge[data-firm="ours"] { bottom: 0; justify-content: space-between }
.owes { max-width: 50%; overflow: hidden; white-space: nowrap; text-overflow: ellipsis; font-weight: 600 }
.off-scale { z-index: 1; padding-inline: 0.375rem; border: 1px dashed; border-radius: 0.25rem; background: color-mix(in srgb, var(--paper) 70%, transparent); color: var(--foreground); pointer-events: none }

.months { position: relative; height: 1.5rem }
.months span { position: absolute; padding: 0.25rem 0 0 0.25rem; border-left: 1px solid var(--border) }

.downgrade {
  position: absolute;
  inset: 0 0 1.5rem;
  border-left: 1px solid var(--uncovered);
  background: color-mix(in srgb, var(--uncovered) 3%, transparent);
}
.downgrade span { position: absolute; bottom: calc(100% + 0.125rem); translate: -50%; color: var(--uncovered); font-weight: 600; white-space: nowrap }

.legend { display: flex; flex-wrap: wrap; gap: 0.125rem 1rem; margin: 0; padding: 0; font-size: 0.8125rem; color: var(--muted-foreground) }
.legend li { display: flex; align-items: center; gap: 0.375rem; margin: 0 }
.legend i { width: 1rem }
.key-debt { border-top: 2px solid var(--foreground) }
.key-cover { height: 0.7rem; background: var(--cover-fill); border-top: 2px solid var(--cover) }
.key-uncovered { height: 0.7rem; background: var(--uncovered-fill) }
.key-awaited { height: 0.7rem; background: repeating-linear-gradient(135deg, var(--awaited) 0 1.5px, transparent 1.5px 3.5px), var(--uncovered-fill) }
.key-pinned { border-top: 2px dotted var(--pinned) }
.key-threshold { border-top: 1px dashed var(--foreground) }

.thumbnail { position: sticky; top: 0; z-index: 1; height: 6rem; border-bottom: 1px solid var(--border); background: var(--paper) }

@media (min-width: 56rem) {
  .thumbnail { display: none }
}

@media (max-width: 40rem) {
  .edge[data-firm="theirs"] { flex-direction: column-reverse; align-items: start }
  .edge[data-firm="ours"] { flex-direction: column; align-items: end }
  .months span:nth-of-type(even) { display: none }
}
