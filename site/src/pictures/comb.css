.comb { display: block; width: 100%; max-height: var(--comb-height, 20rem) }
.frame { fill: var(--hollow); stroke: #7a5630; stroke-width: 6 }
.wax { fill: #2b1f11 }
.honey { fill: #c98a1e }
.bee { fill: var(--tint); transition: opacity 0.2s }
.dimmed { opacity: 0.16 }
.queen-cell { fill: #d9bd86; stroke: #6b4c2f; stroke-width: 1.5 }
.queen-cell.piping { fill: var(--tint) }
