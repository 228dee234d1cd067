#path-chart { display: block; width: 100%; --halo: light-dark(#e6f2fa, #12263a); --red: light-dark(#ee2b20, #ff5045) }
#path-chart:not(.with-inspect) { cursor: crosshair; touch-action: none }
#path-chart.with-hills { cursor: ns-resize }

.cursor { fill: var(--ink); pointer-events: none }
.cursor line { stroke: var(--ink); opacity: 0.35 }

.sky { fill: url(#sky) }
.sky-high { stop-color: light-dark(#bfe0f5, #0a1830) }
.sky-low { stop-color: light-dark(#fdf6e6, #27405a) }
.soil-high { stop-color: light-dark(#cbbd8b, #55523a) }
.soil-low { stop-color: light-dark(#a58d62, #2b281e) }
.ground { fill: url(#soil); stroke: light-dark(#6f7a3c, #8d9660); stroke-width: 1.5; stroke-linejoin: round }
.canopy { fill: light-dark(#5d9e63, #2f7350); opacity: 0.4 }
.forest { fill: light-dark(#2f6f45, #3c9063) }

.allowance { fill: url(#allowed); stroke: var(--allowance); stroke-linejoin: round }
.allowance.in-zone { fill: url(#allowed-in-zone); stroke: var(--red); stroke-width: 1.5; clip-path: url(#above-limit) }
#allowed { color: var(--allowance) }
#allowed-in-zone { color: var(--red) }
.hatch-back { fill: color-mix(in srgb, currentColor 22%, var(--panel)) }
.hatch { fill: currentColor }

.contour { fill: none; stroke: var(--ink); opacity: 0.12 }
.footing { fill: var(--panel) }
.tick { stroke: var(--muted-foreground) }
.elevation { paint-order: stroke; stroke: var(--halo); stroke-opacity: 0.7; stroke-width: 3; stroke-linejoin: round; font-size: 11px }
.distance { fill: var(--muted-foreground); text-anchor: middle }
.landmark { font-style: italic; text-anchor: middle }

.beam, .pinch { --tone: var(--fail); pointer-events: none }
.beam.passes, .pinch.passes { --tone: var(--pass) }
.beam { --glow: light-dark(#ffb02e, #ffc14d) }
.beam.passes { --glow: light-dark(#19c58a, #43d39e) }
.zone { fill: var(--glow); fill-opacity: 0.27; stroke: var(--glow); transition: fill 0.2s, stroke 0.2s }
.intrusion { fill: var(--red); opacity: 0.85; clip-path: url(#obstacles) }
.limit { fill: none; stroke: var(--air); stroke-width: 2 }
.other-limit { fill: none; stroke: var(--air); stroke-dasharray: 3 4; stroke-width: 1.2 }
.ray { fill: none; stroke: var(--ink); stroke-width: 1.2; opacity: 0.7 }

.pinch .leader { stroke: var(--tone) }
.pinch .gap { stroke: var(--tone); stroke-width: 3 }
.pinch circle { fill: var(--panel); stroke: var(--tone); stroke-width: 2.5 }
.pinch rect { fill: var(--tone) }
.pinch text { fill: var(--panel); font-size: 13px; font-weight: 600; text-anchor: middle }

/* A phone has no room for the label between the masts' names. */
@media (max-width: 560px) {
  .pinch :is(.leader, rect, text) { display: none }
}
