.toolbar { display: flex; flex-wrap: wrap; gap: 2px; margin-inline-start: auto }
.earlier { max-width: 280px; overflow-wrap: anywhere; white-space: normal }
div.earlier { margin-block: 8px; line-height: 1.25 }
.earlier small { display: block; color: var(--muted-foreground) }
p.earlier { margin: 6px 10px }

/* On a phone the buttons keep their words only for screen readers. */
@media (max-width: 560px) {
  .toolbar { width: 100%; justify-content: space-between }
  .toolbar span { position: absolute; width: 1px; height: 1px; overflow: hidden; clip-path: inset(50%) }
}

@media print {
  .toolbar { display: none }
}
