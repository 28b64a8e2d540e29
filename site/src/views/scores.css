.scores { display: grid; grid-template-columns: repeat(4, minmax(0, 1fr)); gap: 0.75rem; margin: 0 }
.scores div { padding-left: 0.75rem; border-left: 3px solid var(--cover-fill) }
.scores :is([data-score="worst"], [data-score="average"]) { border-color: var(--uncovered-fill) }

dt, dd { margin: 0; color: var(--muted-foreground); font-size: 0.8125rem; line-height: 1.3 }
.score { color: var(--foreground); font-size: 1.5rem; font-weight: 650; font-variant-numeric: tabular-nums }
.change { color: var(--pinned); font-weight: 600 }

@media (max-width: 40rem) {
  .scores { grid-template-columns: repeat(2, minmax(0, 1fr)) }
}
