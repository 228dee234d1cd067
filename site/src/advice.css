hgroup p, .own-cost { color: var(--muted-foreground); font-size: 0.9rem }

.legend { display: flex; flex-wrap: wrap; align-content: start; justify-content: center; gap: 2px 14px; min-height: 40px; margin: 0; padding: 0; list-style: none; font-size: 0.82rem }
.legend li { display: flex; align-items: center; gap: 5px; margin: 0 }
.legend li::before { content: ""; width: 12px; height: 12px }
.legend .yours::before { border-radius: 50%; background: var(--fail) }
.legend .yours.passes::before { background: var(--pass) }
.legend .star::before { content: "★"; color: #e0a800; font-size: 14px; line-height: 12px }
.legend .dashed::before { width: 16px; height: 0; border-top: 1.5px dashed var(--ink) }
.legend .hatched::before { background: repeating-linear-gradient(135deg, var(--taken) 0 1.5px, transparent 0 4px) }
.legend .shaded::before { background: var(--allowance-shade); box-shadow: inset 0 0 0 1px var(--allowance) }

/* It's as tall with no pair as with one, and with allowances as without, or the fields below would
   move under a click. The legend keeps a second line for the same reason. */
.recommendation { display: grid; align-content: start; gap: 6px; min-height: 162px; margin-top: auto; padding: 12px 14px; border-radius: 10px; background: var(--desk) }
.recommendation h3 { font-size: 0.9rem }
.best { display: flex; flex-wrap: wrap; justify-content: space-between; gap: 0 12px; font-size: 1.25rem; font-variant-numeric: tabular-nums }
.without, .hint { color: var(--muted-foreground); font-size: 0.9rem; font-variant-numeric: tabular-nums }
.without strong { display: block; color: var(--foreground) }
.own-cost { font-variant-numeric: tabular-nums; text-align: center }
