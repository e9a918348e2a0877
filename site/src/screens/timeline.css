.timeline {
  display: grid;
  grid-template-columns: 5rem repeat(var(--days), minmax(1.9rem, 1fr));
  gap: 2px;
  padding: 2px;
  overflow-x: auto;
  font-size: 0.8rem;
}
small { text-align: center }
.name { grid-column: 1; align-self: center; color: var(--paint); font-size: 1.1rem }

.take { display: grid; grid-template: 3.8rem minmax(1rem, auto) / 1fr; align-content: start; gap: 0; height: auto; padding: 2px 3px 0; border-radius: 6px }
.take:hover { background: #3a2c1c }
.take[aria-pressed="true"] { background: #3a2c1c; box-shadow: 0 0 0 2px var(--honey) }

.bar { display: flex; flex-direction: column-reverse; height: 100% }
.bar i { flex: none; background: var(--tint) }
.bar .guarding, .bar .nursing, .bar .foraging, .bar .dancing { opacity: 0.45 }
.bar.sealed { background: radial-gradient(circle closest-side, var(--honey) 20%, var(--hollow) 25% 55%, #5c4521 60% 66%, var(--hollow) 72% 95%, transparent) }

.marks { display: flex; flex-wrap: wrap; justify-content: center; color: var(--wax) }
.marks :global(svg) { width: 0.8rem; height: 0.8rem }

@media (forced-colors: active) {
  .take[aria-pressed="true"] { background: Highlight; box-shadow: 0 0 0 2px Highlight }
  .bar, .bar.sealed { forced-color-adjust: none; background-color: var(--panel) }
  .marks { color: inherit }
}
