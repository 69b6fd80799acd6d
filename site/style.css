@import "stet/look";

@palette { color: #45d6b0; gray: cool; buttons: ink }

/* The page is always dark, as a lounge is. Amber only ever means time lost to scattering. */
:root {
  color-scheme: dark;
  --background: #0d1020;
  --card: #151a2e;
  --popover: #181e35;
  --muted: #1e243d;
  --secondary: #252c49;
  --accent: #2d3556;
  --border: #272e4b;

  --together: #45d6b0;
  --scattered: #ffb03a;
  --full: #9a86fd;
  --playing: #46557f;
  --broken: #ff5f7e;
  --calm: #173a40;
  --heat-1: #5b4d33;
  --heat-2: #8f6b33;
  --heat-3: #c68b35;
  --heat-4: var(--scattered);

  --side-width: 27rem;
  --page-margin: max(clamp(0.75rem, 2.5vw, 2rem), (100% - 84rem) / 2);
  scroll-padding-top: 6.5rem;
}

h1, h2, h3, p { margin: 0; }

main { display: grid; grid-template-columns: minmax(0, 1fr); gap: 1.25rem; padding: 1rem var(--page-margin) 3rem; }

.panel { padding: 1rem clamp(0.7rem, 2vw, 1.2rem); border: 1px solid var(--border); border-radius: 14px; background: var(--card); }
.panel h2 { font-size: 1.1rem; }
.panel > header { display: flex; flex-wrap: wrap; align-items: start; justify-content: space-between; gap: 0.5rem 1.5rem; margin-bottom: 0.8rem; }
.panel > header p { color: var(--muted-foreground); font-size: 0.85rem; }

/* Each of these names a color, which a key or a drawing then uses. */
.is-together { --mark: var(--together); }
.is-scattered { --mark: var(--scattered); }
.is-full { --mark: var(--full); }

.keys { display: flex; flex-wrap: wrap; gap: 0.2rem 1rem; }
.key { color: var(--muted-foreground); font-size: 0.8rem; font-weight: 400; white-space: nowrap; }
.key::before { content: ""; display: inline-block; width: 0.7rem; height: 0.7rem; margin-right: 0.4rem; border-radius: 3px; background: var(--mark); vertical-align: -1px; }
