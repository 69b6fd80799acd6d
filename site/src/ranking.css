header strong { color: var(--scattered); }

.halves {
  display: grid;
  grid-template-columns: minmax(0, 1fr) calc(var(--side-width) - 2.5rem);
  align-items: start;
  gap: 1rem 3.7rem;
}

.culprits, .map { display: grid; grid-template-columns: minmax(0, 1fr); gap: 0.5rem; }

.culprits :global(tr > :last-child) { padding-right: 0.7rem; }
.culprits :global(td) { height: 2rem; padding-block: 0.2rem; }

.track { display: flex; width: min(22vw, 20rem); height: 0.6rem; }
.track span { background: var(--mark); }

@media (max-width: 76rem) {
  .halves { grid-template-columns: minmax(0, 1fr); }
}

/* A phone has no room for the column of bars. */
@media (max-width: 40rem) {
  .culprits :global(tr > :nth-child(4)) { display: none; }
  .culprits :global(:is(th, td)) { padding-inline: 0.45rem; }
}
