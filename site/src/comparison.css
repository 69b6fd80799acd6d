.comparison {
  display: grid;
  grid-template-columns: minmax(0, 1fr);
  gap: 0.8rem;
  margin-top: 1rem;
  padding-top: 1rem;
  border-top: 1px solid var(--border);
}

.ask { display: flex; flex-wrap: wrap; align-items: center; gap: 0.5rem 1rem; }
.ask p { color: var(--muted-foreground); font-size: 0.85rem; }
.ask progress { width: 9rem; }

.comparison :global(:is(th, td)) { padding-inline: 0.45rem; }
.comparison :global(th), .row-link { white-space: normal; overflow-wrap: anywhere; }
.row-link { color: var(--primary-text); text-decoration: underline; }
