.source-bar { display: flex; flex-wrap: wrap; align-items: center; gap: 0.5rem; }
.source-bar p { margin-right: auto; color: var(--muted-foreground); }
.source-bar strong { color: var(--foreground); }
