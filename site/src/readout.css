.readout { display: grid; gap: 4px 8px; margin: 2px 16px 0; padding: 8px 0; border-top: 1px solid var(--border); grid-template-columns: repeat(7, 1fr) 1.3fr }
.readout dt { color: var(--muted-foreground); font-size: 0.8rem; font-weight: 400; white-space: nowrap }
.readout dd { margin: 0; font-variant-numeric: tabular-nums; white-space: nowrap }
.readout > div { display: block }
.passes dd { color: var(--pass); font-weight: 600 }
.fails dd { color: var(--fail); font-weight: 600 }

@media (max-width: 820px), (min-width: 1000px) and (max-width: 1220px) {
  .readout { grid-template-columns: repeat(4, 1fr) }
  .readout dt { font-size: 0.73rem }
}

@media (max-width: 480px) {
  .readout { grid-template-columns: repeat(3, 1fr) }
  .readout > :last-child { grid-column: span 2 }
}
