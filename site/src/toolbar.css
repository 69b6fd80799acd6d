.toolbar {
  position: sticky;
  top: 0;
  z-index: 10;
  display: flex;
  flex-wrap: wrap;
  align-items: center;
  gap: 0.5rem 1.5rem;
  padding: 0.6rem var(--page-margin);
  border-bottom: 1px solid var(--border);
  background: var(--background);
}

.name { display: flex; align-items: center; gap: 0.7rem; margin-right: auto; font-weight: 700; }
.name rect { fill: var(--together); }
.name .odd-one { fill: var(--scattered); }

.choice { display: flex; align-items: center; gap: 0.6rem; font-weight: 400; }
.choice > span { color: var(--muted-foreground); white-space: nowrap; }
.choice select { width: auto; }

.sizes { display: flex; flex: 1; padding: 3px; border-radius: 9px; background: var(--muted); }

.sizes button {
  flex: 1 1 2rem;
  width: 2rem;
  min-width: 0;
  height: 1.9rem;
  border-radius: 6px;
  font-weight: 600;
  text-align: center;
}

.sizes button:hover { background: var(--accent); }
.sizes button[aria-pressed="true"] { background: var(--foreground); color: var(--background); }

/* Where the bar has no room, the switch floats at the window's foot, so it moves nothing as it appears. */
@media (max-width: 68rem) {
  .page-switch { position: fixed; bottom: 0.6rem; left: 50%; translate: -50%; }
}

@media (max-width: 50rem) {
  .toolbar { column-gap: 0.5rem; }
  .name svg { width: 2rem; }
  .choice:not(.stay) { order: 1; width: 100%; }
  .sizes button { width: 0; }
}
