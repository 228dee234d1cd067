.points { width: min(696px, 100vw); max-width: none }
.points::backdrop { background: rgb(0 0 0 / 0.12); backdrop-filter: none }

/* The table is kept wholly in view, since a press on it would otherwise scroll it under the pointer. */
.contents { display: flex; flex-direction: column; gap: 12px; height: calc(100dvh - 64px) }
.table { flex: 1; min-height: 140px; max-height: 100dvh }

header { display: flex; align-items: center; justify-content: space-between; gap: 8px }
p { margin: 0; color: var(--muted-foreground); font-size: 0.9rem }
.inline-form label { flex-basis: 96px }
.blocked { color: var(--fail); font-weight: 600 }
