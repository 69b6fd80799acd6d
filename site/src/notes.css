.notes {
  margin: 0;
  padding: 0.5rem 0.8rem;
  border-left: 3px solid var(--muted-foreground);
  border-radius: 4px;
  background: var(--muted);
  font-size: 0.85rem;
  list-style: none;
  overflow-wrap: anywhere;
}
