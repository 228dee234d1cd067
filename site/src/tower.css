.lattice { fill: none; stroke: var(--ink); stroke-width: 1.1; stroke-linejoin: round; opacity: 0.8 }
.taken { fill: var(--taken); opacity: 0.85 }
.beacon { fill: #f03e2f }

.tower text { paint-order: stroke; stroke: var(--halo); stroke-width: 3; font-size: 13px; font-weight: 600 }
.end-b text { text-anchor: end }

.antenna { cursor: ns-resize; outline: none }
.reach { fill: var(--primary); fill-opacity: 0.12; transition: fill-opacity 0.15s }
.antenna:hover .reach { fill-opacity: 0.28 }
.antenna:focus-visible .reach { stroke: var(--primary-text); stroke-width: 2 }
.knob { fill: var(--primary); stroke: var(--panel); stroke-width: 2.5 }
.clashes .knob { fill: var(--taken) }
.dish { fill: var(--primary-foreground); stroke: var(--primary-foreground); stroke-width: 1.5; stroke-linecap: round }
