.close-up {
  display: grid;
  grid-template: auto 1fr / minmax(0, 1fr) var(--side-width);
  align-items: start;
  gap: 1.25rem;
}

.beside { position: sticky; top: 4.5rem; grid-row: span 2; }

.caveat { color: var(--muted-foreground); font-size: 0.85rem; text-align: center; }

@media (max-width: 62rem) {
  .close-up { grid-template: none / minmax(0, 1fr); }
  .beside { position: static; grid-row: auto; }
}
