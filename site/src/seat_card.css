.seat-card { width: min(62rem, 100vw - 1.5rem); max-width: none; }

.weeks {
  display: grid;
  grid-auto-rows: 1.1rem;
  grid-template-columns: 3.2rem minmax(0, 1fr);
  gap: 3px 0;
  margin: 1rem 0;
  color: var(--muted-foreground);
  font-size: 0.75rem;
}

.days { display: grid; grid-column: 2; grid-template-columns: repeat(7, 1fr); }
.days span { padding-left: 0.3em; border-left: 1px solid var(--accent); }

footer { display: flex; flex-wrap: wrap; align-items: center; gap: 0.5rem; }

/* The card covers the page's switch, and a long season scrolls. */
.card-switch { position: sticky; top: 0; z-index: 1; width: fit-content; margin-bottom: 0.6rem; }
