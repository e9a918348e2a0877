.page {
  display: grid;
  grid-template-columns: minmax(0, 1fr);
  gap: 1rem;
  max-width: 82rem;
  margin: 0 auto;
  padding: 0.9rem clamp(0.75rem, 2vw, 1.5rem) 1.25rem;
  background: none;
}

header { display: flex; flex-wrap: wrap; align-items: center; gap: 0.5rem 2rem }
h1 { display: flex; align-items: center; gap: 0.6rem; font-size: 1.6rem }
h1 img { width: 2rem }

.tools, .volume { display: flex; align-items: center; gap: 0.5rem }
.tools { margin-inline-start: auto }
.volume { color: var(--muted-foreground) }
.volume input { width: 6rem }

.screens { margin: 0; border: 0; box-shadow: none }
.screen { margin: 0; padding: 0 }

/* A high-contrast theme pads the tabs, which would push the last off a phone. */
@media (forced-colors: active) {
  .screens { gap: 0.25rem }
}
