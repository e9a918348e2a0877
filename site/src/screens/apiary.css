.apiary { display: grid; grid-template-columns: minmax(0, 1fr); gap: 1rem }

.beside { display: grid }

/* On a phone, the almanac comes straight after the orchard, so a quiet day needs no scrolling. */
.beside:has(+ .almanac) { order: 1 }

@media (min-width: 60rem) {
  .apiary { grid-template: auto 1fr / minmax(0, 1fr) 27.5rem }
  .beside { grid-area: 1 / 2 / span 2 }
}

.scene { position: relative; align-self: start; overflow: hidden; border-radius: 16px }
.scene::after {
  content: "";
  position: absolute;
  inset: 0;
  background: linear-gradient(#0c1030, #3a2140 55%, #0b0d14);
  opacity: 0;
  pointer-events: none;
  transition: opacity 0.65s;
}
.scene.dusk::after { opacity: 0.93 }

.stands { position: absolute; inset: 36% 5.6% 0 8.1%; display: flex }
.stand { flex: 1; display: flex; align-items: end; justify-content: center; height: auto; padding: 0 0 3.5%; background: none; cursor: pointer }
.stand span {
  display: flex;
  align-items: center;
  gap: 0.4em;
  padding: 0.3em 0.85em;
  border-radius: 2em;
  background: #20170ed9;
  color: var(--wax);
  font: 600 clamp(0.85rem, 1.6vw, 1.15rem) var(--font-heading);
}
.stand:hover span { background: #4a3519 }
.stand[aria-pressed="true"] span { background: var(--wax); color: #241a10 }

.today { position: absolute; top: 3%; left: 2.5%; color: #20281f }
.today h2 { color: inherit; font-size: clamp(1.1rem, 3vw, 1.9rem) }
.today p { display: flex; align-items: center; gap: 0.4rem; font-weight: 600 }

.almanac { display: grid; grid-template-columns: 1fr auto; align-content: space-evenly; align-items: center }
.news { min-height: 2.9em; display: grid; align-content: center }

.calendar { grid-column: 1 / -1; display: flex; gap: 3%; margin: 0; padding: 0; list-style: none }
.calendar li { flex: 1; margin: 0; color: var(--muted-foreground); font-size: 0.8rem }
.calendar li[aria-current="true"] { color: var(--honey) }
.days { display: flex; gap: 2px; margin-bottom: 0.25rem }
.days i {
  flex: 0 1 1.3rem;
  aspect-ratio: 0.87;
  background: #453524;
  clip-path: polygon(50% 0, 100% 25%, 100% 75%, 50% 100%, 0 75%, 0 25%);
}
.days .past { background: #a87a2c }
.days .present { background: #ffd978 }

@media (forced-colors: active) {
  .scene::after { forced-color-adjust: none }
  .stand[aria-pressed="true"] span { background: Highlight; color: HighlightText }
  .today p { width: fit-content; background: Canvas }
  .calendar li[aria-current="true"] { text-decoration: underline }
  .days i { forced-color-adjust: none; border: 2px solid CanvasText; border-radius: 50%; aspect-ratio: 1; background: Canvas; clip-path: none }
  .days .past { background: CanvasText }
  .days .present { border-radius: 0; background: var(--honey) }
}
