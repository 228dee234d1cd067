.air-choices { display: grid; gap: 8px; margin-top: auto; padding: 4px 16px 16px; grid-template-columns: repeat(auto-fit, minmax(134px, 1fr)) }

.air-choices button {
  display: grid;
  gap: 0;
  grid-template-columns: minmax(0, 1fr);
  padding: 6px 9px;
  border-radius: 8px;
  box-shadow: inset 0 0 0 1px var(--border);
  text-align: start;
}

.air-choices button:hover { background: var(--desk) }
.air-choices [aria-pressed="true"] { background: var(--desk); box-shadow: inset 0 0 0 2px var(--air, var(--ink)) }
.air-choices span { font-size: 0.93rem }
.air-choices span, .air-choices small { overflow: hidden; text-overflow: ellipsis; white-space: nowrap }
.air-choices small { font-variant-numeric: tabular-nums }
.keyed::before { content: ""; display: inline-block; width: 11px; margin: 0 5px 4px 0; border-top: 3px solid var(--air) }
.passes { color: var(--pass) }
.fails { color: var(--fail) }

.tools { display: flex; flex-wrap: wrap; align-items: center; gap: 4px 14px; padding: 0 16px 10px }
.tools > p { flex: 1 1 110px; color: var(--muted-foreground); font-size: 0.9rem }

@media (max-width: 380px) {
  .segmented :global(svg) { display: none }
}
