.recordings { display: grid; grid-template-columns: minmax(0, 1fr); gap: 1rem }
.takes { grid-column: 1 / -1; padding-block: 0.6rem }
.player { --disc-size: 15.5rem }
header { display: grid; justify-items: center; gap: 0.5rem }
.controls { display: flex; justify-content: center; gap: 0.5rem }
.controls [aria-pressed="true"] { background: var(--wax); color: #241a10 }

.findings { flex: 1; display: grid; gap: 1rem 1.5rem; --comb-height: 16.5rem }
.findings > div { display: grid; align-content: space-between }
.solo { display: block; width: 100%; height: auto; padding: 0; border-radius: 6px }
.solo:hover { background: #3a2c1c }
.solo[aria-pressed="true"] { background: #3a2c1c; box-shadow: 0 0 0 1px var(--honey) }
.hint { padding: 0.4rem }

.notice { flex: 1; display: grid; place-content: center; justify-items: center; gap: 1rem; min-height: 16rem; text-align: center }
.notice > :global(svg) { width: 2.5rem; height: 2.5rem; color: var(--honey); stroke-width: 1.3 }
.notice p { max-width: 26rem }

@media (min-width: 48rem) {
  .findings { grid-template-columns: 1fr 15.5rem }
}

@media (min-width: 68rem) {
  .recordings { grid-template-columns: 24rem minmax(0, 1fr) }
}

@media (forced-colors: active) {
  .controls [aria-pressed="true"], .solo[aria-pressed="true"] { background: Highlight; color: HighlightText }
}
