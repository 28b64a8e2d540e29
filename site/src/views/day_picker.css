.surface { position: absolute; inset: 0 0 0.75rem; cursor: ew-resize; touch-action: pan-y }
.cursor { position: absolute; inset: 0; margin-left: -3px; border-left: 7px solid color-mix(in srgb, var(--foreground) 16%, transparent) }

/* During a replay, the days still to come are veiled. */
.playing { position: absolute; inset: 0 -2px 2.25rem 0; background: var(--paper); opacity: 0.88 }

/* The slider overhangs by half a thumb at each end, so that the thumb sits under its day. */
.day-slider { position: relative; display: block; width: calc(100% + 16px); max-width: none; height: 1.5rem; min-height: 0; margin: 0 -8px }

.day-buttons { display: flex; flex-wrap: wrap; align-items: center; gap: 0.125rem }
.day-buttons strong { width: 3.25rem; text-align: center }
.day-buttons .ghost { padding-inline: 0.25rem }
.play { min-width: 5.25rem; margin-left: 0.25rem }
