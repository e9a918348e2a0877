.inside { width: 58rem; max-width: calc(100vw - 1.5rem); background: var(--panel) }
.findings { display: grid; gap: 1rem 2rem; margin: 1.25rem 0 }
footer { display: flex; flex-wrap: wrap; align-items: center; justify-content: end; gap: 0.5rem }
footer p { margin-inline-end: auto }

@media (min-width: 48rem) {
  .findings { grid-template-columns: 1fr 16rem }
}
