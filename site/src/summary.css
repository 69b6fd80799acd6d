.summary {
  display: grid;
  grid-template-columns: minmax(0, 1fr) var(--side-width);
  gap: 1.25rem 3rem;
}

h1 {
  font-size: clamp(1.6rem, 3.1vw, 2.5rem);
  font-weight: 750;
  line-height: 1.12;
  letter-spacing: -0.02em;
}

h1 em { color: var(--scattered); font-style: normal; white-space: nowrap; }

.lead {
  max-width: 42rem;
  margin: 0.7rem 0 1.1rem;
  color: var(--muted-foreground);
  font-size: 1rem;
}

.share-bar {
  display: flex;
  height: 0.6rem;
  overflow: hidden;
  border-radius: 1rem;
  background: var(--muted);
}

.share-bar span { background: var(--mark); transition: width 0.25s; }

.shares { display: flex; flex-wrap: wrap; gap: 0.5rem 2.2rem; margin: 0.7rem 0 0; }
.shares dd { margin: 0; font-size: 1.2rem; font-weight: 700; }
.shares small { color: var(--muted-foreground); font-weight: 400; }

.breaks { margin-top: 0.7rem; color: var(--muted-foreground); font-size: 0.85rem; }

.to-planner { margin-top: 0.7rem; }

.by-size { display: flex; flex-direction: column; }
.by-size h2 { font-size: 0.9rem; }

.bars {
  display: grid;
  flex: 1;
  grid-auto-columns: minmax(0, 1fr);
  grid-auto-flow: column;
  gap: 0.3rem;
  min-height: 9rem;
}

.bars button {
  display: grid;
  grid-template: 1fr auto / 100%;
  align-items: stretch;
  gap: 0.25rem;
  padding-top: 1.9rem;
  color: var(--muted-foreground);
  text-align: center;
}

.track { position: relative; }

.bar {
  position: absolute;
  inset: auto 0 0;
  min-height: 1px;
  border-radius: 4px 4px 0 0;
  background: var(--heat-1);
  transition: height 0.25s;
}

.bar small {
  position: absolute;
  inset: auto -0.2rem 100%;
  padding-bottom: 2px;
  color: inherit;
  font-size: min(0.68rem, 2.4vw);
  line-height: 1.1;
  white-space: pre;
}

.bars button:hover .bar { background: var(--heat-2); }
.bars button[aria-pressed="true"] { background: none; color: var(--foreground); font-weight: 700; }
.bars button[aria-pressed="true"] .bar { background: var(--scattered); }

@media (max-width: 62rem) {
  .summary { grid-template-columns: minmax(0, 1fr); }
}

@media (max-width: 36rem) {
  .shares { gap: 0; }
  .shares div { display: flex; align-items: baseline; justify-content: space-between; width: 100%; }
  .shares small { display: inline-block; width: 2.4rem; text-align: right; }
}
