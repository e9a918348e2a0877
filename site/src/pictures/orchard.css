svg { display: block; width: 100% }

.keeper { transition: transform 0.45s ease-in-out }

.paint { fill: var(--paint) }
.shadow { fill: #1d1a08; opacity: 0.2 }
.timber { fill: #6b4c2f }
.gable { fill: #f6edd6 }
.roof { fill: none; stroke: #54433a; stroke-width: 8; stroke-linecap: round; stroke-linejoin: round }
.doorway { fill: #2a1b0e }

.pole { stroke: #6b4c2f; stroke-width: 4; stroke-linecap: round }
.canvas { fill: #fdf6e3 }
.stripes { fill: #d0644c }
.syrup { fill: #f5b83d; stroke: #fffaf0; stroke-width: 2 }

.forager { offset-path: path("M0 0C-30 -40 30 -90 -6 -190"); offset-rotate: auto 90deg; offset-distance: 45% }
.wings { fill: #fff; opacity: 0.8 }
.body { fill: #f0b21f; stroke: #33230f; stroke-width: 1.2 }

.swarm path { fill: #3d2910 }
.swarm circle { fill: #e5a92c }

@media (prefers-reduced-motion: no-preference) {
  .forager { animation: fly 3.4s ease-in infinite alternate }
}
@keyframes fly {
  from { offset-distance: 0% }
  80% { opacity: 1 }
  to { offset-distance: 100%; opacity: 0 }
}
