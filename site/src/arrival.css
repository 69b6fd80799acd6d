.arrival { display: grid; grid-template-columns: minmax(0, 1fr); gap: 0.7rem; }
.arrival > header { align-items: center; column-gap: 0.5rem; margin: 0; }
.arrival h2 { font-variant-numeric: tabular-nums; }

.verdict {
  padding: 0.15rem 0.6rem;
  border-radius: 1rem;
  background: var(--mark);
  color: var(--background);
  font-size: 0.75rem;
}

.transport { display: grid; grid-template-columns: 3fr 2fr 3fr; gap: 0.4rem; }
.breaker.is-broken { box-shadow: 0 0 0 2px var(--scattered); }
.longest::before { box-shadow: 0 0 0 1.5px var(--foreground); }

/* This has room for the longest story, so the panel keeps its height as the cursor moves. */
.story { min-height: 3lh; font-size: 0.95rem; }
