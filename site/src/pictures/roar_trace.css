svg { display: block; width: 100%; max-height: 2.8rem }
path { stroke: #f7e7c326 }
text { fill: var(--muted-foreground); font-size: 10px; text-anchor: middle }
.roar { fill: none; stroke: var(--honey); stroke-linejoin: round }

@media (prefers-reduced-motion: no-preference) {
  .sounding { animation: unroll linear }
}
@keyframes unroll {
  from { clip-path: inset(0 100% 0 0) }
  to { clip-path: inset(0) }
}

@media (forced-colors: active) {
  path, .roar { stroke: CanvasText }
  text { fill: CanvasText }
}
