svg { display: block; width: 100% }

.keeper { transition: transform 0.45s ease-in-out }

.paint { fill: var(--paint) }
.shadow { fill: #1d1a08; opacity: 0.2 }
.timber { fill: #6b4c2f }
.gable { fill: #f6edd6 }
.roof { fill: none; stroke: #54433a; stroke-width: 8; stroke-linecap: round; stroke-linejoin: round }
.doorway { fill: #2a1b0e }

.pole { stroke: #6b4c2f; stroke-width: 4; stroke-linecap: round }
.canvas { fill: #fdf6e3 }
.stripes { fill: #d0644c }
.bars { fill: none; stroke: #6b4c2f; stroke-width: 1.5; stroke-linejoin: round }
.syrup { fill: #f5b83d; stroke: #fffaf0; stroke-width: 2 }

.forager { transform: translateY(-70px) }
.wings { fill: #fff; opacity: 0.8 }
.body { fill: #f0b21f; stroke: #33230f; stroke-width: 1.2 }

.cluster { fill: #3d2910 }
.swarm circle { fill: #e5a92c }

@media (prefers-reduced-motion: no-preference) {
  .forager { animation: fly 3.4s linear infinite alternate }
}
@keyframes fly {
  from { transform: none }
  35% { transform: translate(-10px, -45px) }
  70% { transform: translate(10px, -110px); opacity: 1 }
  to { transform: translate(-6px, -190px); opacity: 0 }
}
