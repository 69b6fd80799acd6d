@import "stet/look";

@palette { color: #45d6b0; gray: cool; buttons: ink }

/* The screen is dark, as a lounge is, and the light colors are for paper. Amber always means scattering. */
:root {
  --background: light-dark(#fff, #0d1020);
  --card: light-dark(#f6f7fb, #151a2e);
  --popover: light-dark(#fff, #181e35);
  --muted: light-dark(#eef0f7, #1e243d);
  --secondary: light-dark(#eaecf5, #222944);
  --accent: light-dark(#e5e8f3, #282f4e);
  --border: light-dark(#d9dcea, #272e4b);

  --together: light-dark(#0c8f6f, #45d6b0);
  --scattered: light-dark(#c96f00, #ffb03a);
  --full: light-dark(#7560e8, #9a86fd);
  --playing: light-dark(#aab4d1, #46557f);
  --broken: light-dark(#d92d52, #ff5f7e);
  --kept: light-dark(#1470c8, #6cc4ff);
  --kept-sign: repeating-linear-gradient(135deg, light-dark(#0d1020, #fff) 0 3px, #1470c8 3px 6px);
  --closed: light-dark(#d8d8d8, #38383c);
  --moved: #2b86e0;
  --calm: light-dark(#d5ece6, #173a40);
  --heat-1: light-dark(#f7dfb5, #5b4d33);
  --heat-2: light-dark(#f0be70, #8f6b33);
  --heat-3: light-dark(#e29632, #c68b35);
  --heat-4: var(--scattered);

  --side-width: 27rem;
  --page-margin: max(clamp(0.75rem, 2.5vw, 2rem), (100% - 84rem) / 2);
  scroll-padding-block: 6.5rem 3.5rem;
}

h1, h2, h3, p { margin: 0; }

main {
  display: grid;
  grid-template-columns: minmax(0, 1fr);
  gap: 1.25rem;
  padding: 1rem var(--page-margin) 4rem;
}

.panel {
  padding: 1rem clamp(0.7rem, 2vw, 1.2rem);
  border: 1px solid var(--border);
  border-radius: 14px;
  background: var(--card);
}

.panel h2 { font-size: 1.1rem; }

.panel > header {
  display: flex;
  flex-wrap: wrap;
  align-items: start;
  justify-content: space-between;
  gap: 0.5rem 1.5rem;
  margin-bottom: 0.8rem;
}

.panel > header p { color: var(--muted-foreground); font-size: 0.85rem; }

/* Each of these names a color, which a key or a drawing then uses. */
.is-together, .is-free { --mark: var(--together); }
.is-scattered { --mark: var(--scattered); }
.is-full, .shade-crowded { --mark: var(--full); }
.is-playing { --mark: var(--playing); }
.is-soon { --mark: repeating-linear-gradient(135deg, var(--playing) 0 3px, var(--calm) 3px 6px); }
.is-broken { --mark: var(--broken); }
.is-closed { --mark: var(--closed); }
.is-moved { --mark: var(--moved); }
.key.kept { --mark: var(--kept-sign); }

.is-heat {
  --mark: linear-gradient(90deg, var(--heat-1) 25%, var(--heat-2) 0 50%, var(--heat-3) 0 75%, var(--heat-4) 0);
}

.shade-unknown { --mark: var(--background); }
.shade-calm { --mark: var(--calm); }
.shade-heat1 { --mark: var(--heat-1); }
.shade-heat2 { --mark: var(--heat-2); }
.shade-heat3 { --mark: var(--heat-3); }
.shade-heat4 { --mark: var(--heat-4); }

.keys { display: flex; flex-wrap: wrap; gap: 0.2rem 1rem; }
.key { color: var(--muted-foreground); font-size: 0.8rem; font-weight: 400; white-space: nowrap; }

.key::before {
  content: "";
  display: inline-block;
  width: 0.7rem;
  height: 0.7rem;
  margin-right: 0.4rem;
  border-radius: 3px;
  background: var(--mark);
  vertical-align: -1px;
}

.key.is-heat::before { width: 2.4rem; }
