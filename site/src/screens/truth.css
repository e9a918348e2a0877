.succession { margin-bottom: 0.5rem; font: italic 1.15rem var(--font-heading) }
.vitals { display: flex; flex-wrap: wrap; justify-content: space-between; gap: 0.25rem 1rem; margin: 0 }
dt { color: var(--muted-foreground); font-size: 0.8rem }
dd { margin: 0; font: 600 1.25rem var(--font-heading) }

.roll-call { margin: 0; padding: 0; list-style: none }
.roll-call li { margin: 0 }
.tally { display: flex; align-items: baseline; gap: 0.5rem; width: 100%; padding: 0.25rem 0.4rem; white-space: nowrap }
.tally::before { content: ""; flex: none; width: 0.7rem; height: 0.7rem; border-radius: 50%; background: var(--tint) }
.tally i { color: var(--tint); font-family: var(--font-heading) }
.tally b { margin-inline-start: auto; font-variant-numeric: tabular-nums }

@media (forced-colors: active) {
  .tally::before { forced-color-adjust: none; box-shadow: 0 0 0 1px Canvas, 0 0 0 2px CanvasText }
  .tally i { color: inherit }
}
