.line {
  display: grid;
  grid-template-columns: 4.2rem minmax(0, 1fr) 4.2rem;
  align-items: center;
  color: var(--muted-foreground);
  font-size: 0.78rem;
  line-height: 1.25rem;
  white-space: nowrap;
}

.total { text-align: right; font-variant-numeric: tabular-nums; }
.strip { display: grid; grid-template-columns: repeat(7, minmax(0, 1fr)); gap: 5px; }
.day { display: flex; gap: 1px; height: 1.1rem; overflow: hidden; border-radius: 3px; }
.hour { flex: 1; background: var(--mark); }
.hour:hover { filter: brightness(1.6); }
.hour:focus-visible { outline: 2px solid var(--foreground); outline-offset: -2px; }

.week button { font-size: inherit; line-height: inherit; }

.week button:is(:hover, [aria-current="true"]) {
  background: none;
  color: var(--foreground);
  font-weight: 700;
}

.week .hour:not(.shade-unknown) { cursor: zoom-in; }
.marked { z-index: 1; outline: 2px solid var(--foreground); }

.typical { margin-bottom: 0.6rem; color: var(--foreground); font-weight: 600; }
.typical .day { height: 2rem; }

@media (max-width: 50rem) {
  .line { grid-template-columns: 2.6rem minmax(0, 1fr) 3.2rem; font-size: 0.66rem; }
  .typical { line-height: 1.1; white-space: normal; }
  .strip { gap: 2px; }
  .day { gap: 0; }
}
