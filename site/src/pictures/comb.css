.comb { display: block; width: 100%; max-height: var(--comb-height, 20rem) }
.frame { fill: var(--hollow); stroke: #7a5630; stroke-width: 6 }
.wax { fill: #2b1f11 }
.honey { fill: #c98a1e }
.bee { fill: var(--tint); transition: opacity 0.2s }
.dimmed { opacity: 0.16 }
.queen { fill: var(--honey) }
.queen circle { fill: var(--hollow); stroke: var(--honey); stroke-width: 1.5 }
.queen-cell, .emergency-cell { fill: #d9bd86; stroke: #6b4c2f; stroke-width: 1.5 }
.queen-cell.piping, .emergency-cell.piping { fill: var(--tint) }
.emergency-cell.dead { fill: #35322e; stroke: #b5aea3 }

@media (forced-colors: active) {
  .comb { background: var(--panel) }
}
