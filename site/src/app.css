.close-up { display: grid; grid-template-columns: minmax(0, 1fr) var(--side-width); align-items: start; gap: 1.25rem; }
.beside { position: sticky; top: 4.5rem; display: grid; grid-template-columns: minmax(0, 1fr); gap: 1.25rem; }

@media (max-width: 62rem) {
  .close-up { grid-template-columns: minmax(0, 1fr); }
  .beside { position: static; }
}
