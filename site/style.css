@import "stet/look";

@palette { color: #0f6f8f }

:root {
  --font-size: 15px;
  --desk: light-dark(#eef2f4, #0b1116);
  --panel: light-dark(#fff, #131c24);
  --ink: light-dark(#1b2b36, #e2ecf2);
  --pass: light-dark(#0b7d55, #43d39e);
  --fail: light-dark(#cc2f26, #ff7b70);
  --taken: light-dark(#b86e00, #f3b445);
  --allowance: light-dark(#4a55b8, #a9b2ff);
  --allowance-shade: color-mix(in srgb, var(--allowance) 28%, var(--panel));
}

html, body { background: var(--desk) }

/* Each air condition keeps one color wherever it appears. */
.air-0 { --air: light-dark(#1668c9, #6cb2ff) }
.air-1 { --air: light-dark(#8a36c9, #d09bff) }
.air-2 { --air: light-dark(#00838c, #4fd8e0) }
.air-3 { --air: light-dark(#c22a80, #ff8cc6) }
.air-4 { --air: light-dark(#7a6a00, #e3d35a) }
.air-5 { --air: light-dark(#4a5866, #b4c2cf) }

/* src/screen.stet follows these widths. */
.page { max-width: 1480px; margin: 0 auto; padding: 0 12px 40px }
main { display: grid; gap: 16px; grid-template-columns: minmax(0, 1fr) }
.drop { display: block; min-height: 100dvh; padding: 0; border: 0; text-align: start }
.drop.dropping { outline: 3px dashed var(--primary); outline-offset: -6px }

@media (min-width: 1000px) {
  .page { padding-inline: 24px }
  main { grid-template-columns: minmax(0, 1fr) 360px }
  .across { grid-column: 1 / -1 }
}

.masthead { display: flex; flex-wrap: wrap; align-items: center; gap: 6px 16px; padding: 12px 0 }
.masthead h1 { display: flex; align-items: center; gap: 8px; margin: 0; font-size: 1.25rem }
.masthead h1 svg { color: var(--primary-text) }

.panel {
  display: flex;
  flex-direction: column;
  gap: 12px;
  min-width: 0;
  padding: 16px;
  border-radius: 12px;
  background: var(--panel);
  box-shadow: 0 0 0 1px var(--border);
}

.panel h2, .panel h3, .panel p { margin: 0 }
.panel h2 { font-size: 1.05rem }
.panel.path { gap: 0; padding: 0 }

svg text { fill: var(--ink); font-size: 12px; font-variant-numeric: tabular-nums }

/* A drag in a chart would otherwise select the words around it. */
svg { user-select: none }

/* The browser would otherwise scroll to follow a shape that moves when a chart is rescaled, or a
   line that moves when the answer changes. */
svg, .verdict, .recommendation { overflow-anchor: none }

.settings { display: grid; gap: 16px; grid-template-columns: repeat(auto-fit, minmax(min(100%, 290px), 1fr)) }
.panel h3 { font-size: 0.95rem }
label { min-width: 0; color: var(--muted-foreground); font-size: 0.87rem }
label input { width: 100%; min-width: 0; color: var(--foreground); font-size: 1rem }
input:user-invalid { border-color: var(--fail) }
.fields { display: grid; gap: 10px 12px; grid-template-columns: 1fr 1fr }
.inline-form { display: flex; flex-flow: row wrap; align-items: end; gap: 8px }
.inline-form label { flex: 1 1 64px }
.inline-form button { align-self: end }
.inline-form p { width: 100% }
