.verdict { --tone: var(--fail); position: relative; display: flex; align-items: center; gap: 14px; padding: 14px 16px }
.verdict.passes { --tone: var(--pass) }
.verdict h2 { color: var(--tone); font-size: 1.4rem; font-variant-numeric: tabular-nums }
.clashes { display: flex; gap: 6px }
.words { display: flex; flex-wrap: wrap; align-items: center; gap: 2px 10px }
.obstacle { width: 100%; color: var(--muted-foreground) }
.obstacle span { display: inline-block }
.obstacle strong, .outlook strong { color: var(--foreground) }
.outlook { width: 100%; min-height: 2lh; color: var(--muted-foreground); font-size: 0.9rem; line-height: 1.25rem }
.shares { width: 100%; color: var(--taken); font-size: 0.9rem; font-weight: 600 }

.seal {
  display: grid;
  flex: none;
  place-items: center;
  width: 44px;
  height: 44px;
  border-radius: 50%;
  background: var(--tone);
  color: var(--panel);
  font-size: 1.5rem;
  transition: background 0.2s;
}

/* The verdict keeps its height as its words change, or the picture would jump during a drag.
   It has room for the allowances too, or their fields would move under a click. */
@media (max-width: 1270px) {
  .clashes { position: absolute; top: -9px; right: 12px }
  .obstacle span { display: block }
}

@media (max-width: 760px), (min-width: 1000px) and (max-width: 1190px) {
  .outlook { min-height: 3lh }
}

@media (max-width: 560px) {
  .seal { display: none }
  .verdict h2 { font-size: 1.25rem }
  .obstacle { min-height: 3lh; font-size: 0.9rem }
  .outlook { min-height: 4lh }
}

@media (max-width: 400px) {
  .outlook { min-height: 5lh }
}
