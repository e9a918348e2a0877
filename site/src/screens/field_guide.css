.guide { display: grid; gap: 1rem }
.entries { display: grid; gap: 0.75rem }

.entry {
  display: grid;
  grid-template-columns: 5.5rem 1fr;
  align-content: start;
  align-items: center;
  gap: 0.7rem 0.8rem;
  height: auto;
  padding: 1rem;
  border-radius: 16px;
  background: var(--panel);
  text-align: start;
  white-space: normal;
}
.entry:hover { background: #33271a }
.entry[aria-pressed="true"] { box-shadow: inset 0 0 0 2px var(--tint) }
.entry i { display: block; color: var(--tint); font: italic 1.4rem var(--font-heading) }
.entry i::first-letter { text-transform: uppercase }
.entry small { grid-column: 1 / -1; color: var(--muted-foreground); font-size: 0.875rem; line-height: 1.35 }

.choices { gap: 0.4rem; font-size: 0.875rem; line-height: 1.35 }
.choices ul { margin: 0; padding-inline-start: 1.1rem }

.bench { flex: 1; display: grid; align-content: center; gap: 0.75rem; text-align: center }
.bench > :global(svg) { justify-self: center; width: 3rem; height: 3rem; color: var(--honey); stroke-width: 1.3 }
.segmented { justify-self: center }

@media (min-width: 44rem) {
  .entries { grid-template-columns: repeat(3, 1fr) }
  .choices { grid-column: span 2 }
}

@media (min-width: 72rem) {
  .guide { grid-template-columns: 1fr 27.5rem }
}

/* At this size, a note needs an outline to be seen. */
.entry :global(.notes) { stroke: var(--tint); stroke-width: 1.5 }

@media (forced-colors: active) {
  .entry[aria-pressed="true"] { background: Highlight }
  .entry i, .entry small { color: inherit }
}
