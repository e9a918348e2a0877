.honey { align-items: center; justify-content: center; gap: 1rem; padding: 2rem; text-align: center }
h2 { font-size: 2.4rem }
.shelf { display: flex; flex-wrap: wrap; justify-content: center; gap: 0.3rem; max-width: 21rem }
.jar { width: 1.75rem }
.verdict { color: var(--wax); font: italic 1.2rem/1.35 var(--font-heading) }
.ledger { padding-block: 0.4rem; --background: var(--panel); --card: var(--panel) }
.ledger :global(tr) { --row-background: var(--panel) }

@media (forced-colors: active) {
  .jar rect { stroke: CanvasText }
}
