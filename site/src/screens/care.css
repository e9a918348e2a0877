.deeds { display: grid; grid-template-columns: 1fr 1fr; gap: 0.5rem }

.deed {
  display: grid;
  grid-template-columns: auto 1fr;
  align-content: center;
  gap: 0.1rem 0.6rem;
  height: auto;
  padding: 0.55rem 0.7rem;
  border-color: #4a3924;
  background: #33271a;
  text-align: start;
  white-space: normal;
}
.deed:last-child:nth-child(odd) { grid-column: 1 / -1 }
.deed:enabled:hover { background: #453421 }
.deed > :global(svg) { grid-row: span 2; width: 1.4rem; height: 1.4rem; color: var(--honey) }
.deed small { color: var(--muted-foreground); font-size: 0.8rem; font-weight: 400 }

/* A button that can't be pressed says why, so it has to stay readable. */
.deed:disabled { opacity: 0.75; background: none; color: var(--muted-foreground) }
