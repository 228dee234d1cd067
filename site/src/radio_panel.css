.airs { display: grid; gap: 6px; outline: none }
.air, .headings { display: grid; align-items: center; gap: 6px; grid-template-columns: minmax(0, 1fr) 78px 46px 30px }
.headings { color: var(--muted-foreground); font-size: 0.87rem; white-space: nowrap }
.air input { width: 100%; min-width: 0; padding-inline: 6px }
.air input:first-child { border-inline-start: 5px solid var(--air) }
.hint { font-size: 0.87rem }
