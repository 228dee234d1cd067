.verdict { --tone: var(--fail); display: flex; align-items: center; gap: 14px; padding: 14px 16px }
.verdict.passes { --tone: var(--pass) }
.verdict h2 { color: var(--tone); font-size: 1.4rem; font-variant-numeric: tabular-nums }
.words { display: flex; flex-wrap: wrap; align-items: center; gap: 2px 10px }
.obstacle { width: 100%; color: var(--muted-foreground) }
.obstacle strong { color: var(--foreground) }

.seal {
  display: grid;
  flex: none;
  place-items: center;
  width: 44px;
  height: 44px;
  border-radius: 50%;
  background: var(--tone);
  color: var(--panel);
  font-size: 1.5rem;
  transition: background 0.2s;
}
