.view-switch {
  display: flex;
  padding: 3px;
  border-radius: 9px;
  background: var(--muted);
  box-shadow: 0 0 0 1px var(--accent), 0 2px 12px var(--background);
}

button { height: 1.9rem; padding: 0 0.8rem; border-radius: 6px; font-weight: 600; white-space: nowrap; }
button:hover { background: var(--accent); }
button[aria-pressed="true"] { background: var(--foreground); color: var(--background); }
.with-plan[aria-pressed="true"] { background: var(--kept); }
