.disc { display: block; width: 100% }
.vinyl { fill: var(--hollow) }
.groove { fill: none; stroke: #f7e7c317; stroke-width: 0.7 }
.hub { fill: var(--paint, var(--honey)) }

.notes { fill: var(--honey); fill-opacity: 0.9 }
.tinted .notes { fill: var(--tint) }

/* These layers' notes overlap, so each is faint and they build up. */
.nursing, .fanning, .idling, .warming, .searching { fill-opacity: 0.36 }
