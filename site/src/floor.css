.floor {
  display: grid;
  gap: 0.45rem;
  max-height: max(21rem, 100vh - 22rem);
  padding: 0.6rem 0.7rem 0.9rem;
  overflow: auto;
  border-radius: 10px;
  background: var(--background);
}

.floor-row small { color: var(--muted-foreground); font-size: 0.68rem; }
.banks { display: flex; gap: 3px; }
.aisle { flex: 0.4 1 0; max-width: 1.2rem; }

/* The thick top edge is the monitor. */
.desk {
  flex: 1 1 0;
  width: 0;
  min-width: 0;
  max-width: 3rem;
  height: 2rem;
  padding: 0;
  overflow: hidden;
  border-top: 4px solid rgb(255 255 255 / 0.25);
  border-radius: 3px 3px 8px 8px;
  background: var(--mark);
  color: var(--foreground);
  font-size: 0.62rem;
  font-weight: 600;
  line-height: 1.7rem;
  text-align: center;
  white-space: nowrap;
}

.desk:is(.is-free, .is-broken, .is-scattered, .shade-heat3, .shade-heat4) {
  color: var(--background);
}

.desk.closed { text-decoration: line-through; }
.desk:hover { filter: brightness(1.2); }
.desk.in-run { box-shadow: 0 0 0 1.5px var(--foreground), 0 0 12px var(--together); }

/* A kept desk has a sign for its monitor, whatever its own color. */
.desk.kept { border-top: 0; padding-top: 4px; background: var(--kept-sign) top / 100% 7px no-repeat, var(--mark); }

.pickable { --mark: var(--accent); }
.pickable.kept { --mark: var(--kept); color: var(--background); }

/* This is as wide as its bank's desks, with the gaps between them. */
.whole-bank {
  flex: var(--desks) 1 calc((var(--desks) - 1) * 3px);
  min-width: 0;
  max-width: calc(var(--desks) * (3rem + 3px) - 3px);
  height: 1.5rem;
  margin-top: 3px;
  padding: 0;
  border-radius: 0 0 8px 8px;
  box-shadow: inset 0 0 0 1px var(--accent);
  color: var(--muted-foreground);
  font-size: 0.68rem;
  text-align: center;
}

.whole-bank:hover { background: var(--accent); }
.whole-bank[aria-pressed="true"] { background: none; box-shadow: inset 0 0 0 1px var(--kept); color: var(--kept); }
