/* The shapes in views/shapes.stet. A bird's shapes take the color of its flag. */

/* A petal of the rose recolors its arrow by setting --arrow. */
.arrow { fill: var(--arrow, #fff) }
.given-arrow { fill: none; stroke: #b5d3e6; stroke-width: 4; stroke-linejoin: round }
.pencil-arrow { fill: none; stroke: var(--arrow, var(--graphite)); stroke-width: 5; stroke-linecap: round; stroke-linejoin: round }
.guess-disk { fill: var(--graphite) }
.guess-disk + .pencil-arrow { stroke: var(--night); stroke-width: 6 }

.cross,
.cross-edge { fill: none; stroke-linecap: round }
.cross { stroke: var(--cross); stroke-width: 4 }
.cross-edge { stroke: var(--night); stroke-width: 9 }

.godwit { fill: var(--flag) }

.by-heading,
.by-wind { stroke: var(--flag); stroke-width: 4; stroke-dasharray: 0.1 9 }
.by-wind { stroke: #fff }
.elbow { fill: var(--flag) }
