.plot { margin: 0 0 0 var(--gutter); }

figcaption {
  margin: 0;
  padding: 0.45rem 0 0.2rem;
  color: var(--foreground);
  font-size: 0.8rem;
  font-weight: 600;
}

.plot-free { --line: var(--muted-foreground); --height: 5rem; }
.plot-run { --line: var(--together); --height: 7.5rem; }
.frame { position: relative; height: var(--height); background: var(--background); }
svg { position: absolute; inset: 0; width: 100%; height: 100%; }
.lost { fill: var(--scattered); opacity: 0.28; }
.lost-edge { fill: var(--scattered); }

.curve {
  fill: var(--line);
  fill-opacity: 0.2;
  stroke: var(--line);
  stroke-width: 1.5;
  stroke-linejoin: round;
  vector-effect: non-scaling-stroke;
}

.level { position: absolute; right: 0; left: 0; color: var(--muted-foreground); font-size: 0.7rem; }
.level span { position: absolute; right: calc(100% + 0.4rem); translate: 0 -50%; }
.needed { border-top: 1px dashed; color: var(--foreground); font-weight: 700; }
