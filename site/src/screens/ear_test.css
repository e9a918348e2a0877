.ear-test { align-items: center; gap: 1.1rem; min-height: 40rem; padding-block: 2rem; text-align: center }
.ear-test:has(> :global(svg)) { justify-content: center }
.ear-test > :global(svg) { order: -1; width: 4rem; height: 4rem; color: var(--honey); stroke-width: 1.2 }
.ear-test > :global(figure) { width: 100% }
.guesses { display: grid; grid-template-columns: repeat(auto-fit, minmax(7.5rem, 1fr)); gap: 0.5rem; width: min(100%, 42rem) }
.guesses button { height: 2.8rem }
.outcome { color: var(--wax); font: italic 1.2rem var(--font-heading) }
