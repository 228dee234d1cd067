footer { display: grid; gap: 16px; margin-top: 24px; grid-template-columns: repeat(auto-fit, minmax(min(100%, 290px), 1fr)) }
section { padding-inline: 16px }
h2 { margin: 0 0 4px; font-size: 0.95rem }
p { margin: 0; color: var(--muted-foreground); font-size: 0.9rem }
