.lanes { display: grid; gap: 0.45rem; margin-top: 0.3rem; }

.seat { display: grid; grid-template: auto / var(--gutter) minmax(0, 1fr); margin-bottom: 1px; }

.seat > :first-child {
  padding-right: 0.4rem;
  color: var(--muted-foreground);
  font-size: 10px;
  line-height: 10px;
  text-align: right;
  white-space: normal;
  overflow-wrap: anywhere;
}

.lane { display: block; width: 100%; height: 100%; background: var(--background); }
.seat .lane { height: 10px; }
.lane path { fill: var(--mark); }
.lane .is-broken { opacity: 0.55; }
.lane .left-out { fill: var(--background); opacity: 0.8; }

.followed .lane { outline: 1px solid var(--foreground); }
.followed > :first-child { color: var(--foreground); font-weight: 700; }
