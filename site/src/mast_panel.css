.spans { display: flex; flex-wrap: wrap; gap: 6px; margin: -4px 0 0; padding: 0; list-style: none; outline: none }
.spans li { display: flex; align-items: center; min-height: 30px; margin: 0 }
.spans .none { color: var(--muted-foreground) }

.spans li:not(.none) {
  padding-inline-start: 12px;
  border-radius: 15px;
  background: color-mix(in srgb, var(--taken) 20%, var(--panel));
}

.spans button { border-radius: 50% }
