.controls { display: flex; align-items: center; gap: 0.25rem; }

/* The plots share the labels' gutter, so that their times line up with the lanes'. */
.charts { --gutter: clamp(2.4rem, var(--label-width), 30%); position: relative; user-select: none; }

.hint { margin: 0.6rem 0 0 2.4rem; color: var(--muted-foreground); font-size: 0.8rem; }

.axis {
  display: flex;
  margin-left: var(--gutter);
  color: var(--muted-foreground);
  font-size: clamp(0.6rem, 2vw, 0.75rem);
}

.axis span { flex: 1; min-width: 0; padding-left: 0.3em; border-left: 1px solid var(--accent); }

.scrubber {
  position: absolute;
  inset: 0 0 0 var(--gutter);
  overflow: hidden;
  cursor: ew-resize;
  touch-action: pan-y;
}

.stay {
  position: absolute;
  top: 1.2rem;
  bottom: 0;
  border-left: 2px solid var(--foreground);
  background: color-mix(in srgb, var(--foreground) 10%, transparent);
  pointer-events: none;
}
