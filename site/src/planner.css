.sides {
  display: grid;
  grid-template-columns: repeat(2, minmax(0, 1fr));
  align-items: start;
  gap: 1rem 2.5rem;
}

.side { display: grid; grid-template-columns: minmax(0, 1fr); gap: 0.7rem; }

.kept-count { display: flex; align-items: center; justify-content: space-between; font-size: 0.85rem; }

.settings { display: grid; grid-template-columns: repeat(3, minmax(0, 1fr)); align-items: end; gap: 0.7rem; }
.settings > :not(label) { grid-column: 1 / -1; }

.weekdays { display: flex; flex-wrap: wrap; gap: 0.2rem 1rem; }
.weekdays label { min-height: 1.8rem; align-items: center; }

@media (max-width: 62rem) {
  .sides { grid-template-columns: minmax(0, 1fr); }
}
