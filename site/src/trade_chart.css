/* A finger that starts up or down scrolls the page, which cancels its drag. */
.trade-chart { display: block; width: 100%; max-width: 440px; margin-inline: auto; cursor: crosshair; touch-action: pan-y }

.area { clip-path: url(#plot-area) }
.failing { fill: color-mix(in srgb, var(--fail) 9%, var(--panel)) }
.passing { fill: color-mix(in srgb, var(--pass) 26%, var(--panel)); stroke: var(--pass); stroke-width: 1.5 }
.passing-without { fill: var(--allowance-shade); stroke: var(--allowance) }
.band { fill: url(#hatching) }
.hatch-back { fill: var(--panel); opacity: 0.6 }
.hatch { fill: var(--taken); opacity: 0.7 }
.same-cost { stroke: var(--ink); stroke-dasharray: 5 4; opacity: 0.6 }
.crosshair { fill: none; stroke: var(--ink); opacity: 0.35 }
.grid { stroke: var(--ink); opacity: 0.08 }
.figure { fill: var(--muted-foreground); font-size: 11px }
.title { font-weight: 600; text-anchor: middle }

.here { fill: var(--fail); stroke: var(--panel); stroke-width: 2.5 }
.here.passes { fill: var(--pass) }
.best { fill: #ffd23e; stroke: #4d3b00; stroke-linejoin: round }
