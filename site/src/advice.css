hgroup p, .own-cost { color: var(--muted-foreground); font-size: 0.9rem }

.legend { display: flex; flex-wrap: wrap; justify-content: center; gap: 2px 14px; margin: 0; padding: 0; list-style: none; font-size: 0.82rem }
.legend li { display: flex; align-items: center; gap: 5px; margin: 0 }
.legend li::before { content: ""; width: 12px; height: 12px }
.legend .yours::before { border-radius: 50%; background: var(--fail) }
.legend .yours.passes::before { background: var(--pass) }
.legend .star::before { content: "★"; color: #e0a800; font-size: 14px; line-height: 12px }
.legend .dashed::before { width: 16px; height: 0; border-top: 1.5px dashed var(--ink) }
.legend .hatched::before { background: repeating-linear-gradient(135deg, var(--taken) 0 1.5px, transparent 0 4px) }

/* It's as tall with no pair as with one, or the fields below would move under a click. */
.recommendation { display: grid; align-content: start; gap: 6px; min-height: 116px; margin-top: auto; padding: 12px 14px; border-radius: 10px; background: var(--desk) }
.recommendation h3 { font-size: 0.9rem }
.best { display: flex; flex-wrap: wrap; justify-content: space-between; gap: 0 12px; font-size: 1.25rem; font-variant-numeric: tabular-nums }
.own-cost { font-variant-numeric: tabular-nums; text-align: center }
