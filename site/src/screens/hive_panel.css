header { display: flex; flex-wrap: wrap; align-items: center; justify-content: space-between; gap: 0.5rem }
.ear { flex: 1; display: grid; align-content: center; --disc-size: 22.5rem }
.ear:has(:global(figcaption)) { --disc-size: 19rem }

.invitation { align-items: center; justify-content: center; gap: 1.2rem; padding: 2rem; text-align: center }
.invitation > :global(svg) { width: 4rem; height: 4rem; color: var(--honey); stroke-width: 1.2 }
dl { width: 100%; margin: 0 }
dl div { display: flex; justify-content: space-between; gap: 1rem; padding: 0.6rem 0; border-top: 1px solid var(--border) }
dt { color: var(--tint); font: italic 1.1rem var(--font-heading); text-align: start }
dd { margin: 0; text-align: end }

@media (max-width: 60rem) {
  .hive-panel .ear { --disc-size: 14rem }
}
