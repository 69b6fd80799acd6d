.date-bar { display: flex; flex-wrap: wrap; align-items: center; gap: 0.5rem 1rem; }
.date-bar label { display: flex; align-items: center; gap: 0.6rem; font-weight: 400; }
.date-bar span { color: var(--muted-foreground); white-space: nowrap; }
.date-bar input { width: auto; }

/* The hint takes no room, so nothing moves under the pointer as the focus leaves. */
.date-field { position: relative; }
.date-field small { position: absolute; top: 100%; right: 0; }

.only { margin-bottom: 0.4rem; color: var(--together); font-weight: 650; }

@media (max-width: 36rem) {
  .date-bar { gap: 1.1rem 0.5rem; }
  .date-field { flex: 1 1 9rem; }
  .date-bar label { display: grid; gap: 0.2rem; }
  .date-bar input { width: 100%; }
}
