.outcome {
  display: grid;
  grid-template-columns: minmax(0, 1fr);
  gap: 0.8rem;
  padding-top: 0.8rem;
  border-top: 1px solid var(--border);
}

.gain strong { color: var(--mark); font-size: 1.1rem; }

.outcome :global(:is(th, td)) { height: 2rem; padding: 0.2rem 0.45rem; }
.outcome :global(td:first-child) { white-space: normal; }

.figures { display: grid; grid-template-columns: repeat(4, auto); gap: 0.5rem 1rem; margin: 0; }
.figures dt { color: var(--muted-foreground); font-size: 0.8rem; }
.figures dd { margin: 0; font-size: 1.2rem; font-weight: 700; }

@media (max-width: 36rem) {
  .figures { grid-template-columns: repeat(2, 1fr); }
}
