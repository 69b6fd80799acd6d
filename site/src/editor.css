.editor { width: min(64rem, 100vw - 1.5rem); max-width: none; }

.fields {
  display: grid;
  grid-template-columns: repeat(auto-fit, minmax(min(24rem, 100%), 1fr));
  gap: 1rem 1.5rem;
}

.field {
  --code-min-height: 11rem;
  --code-max-height: 11rem;
  display: grid;
  grid-template-columns: minmax(0, 1fr);
  align-content: start;
  gap: 0.3rem;
}

.field:first-child { --code-min-height: 7rem; }
.title { display: flex; align-items: center; justify-content: space-between; }
.field h3 { font-size: 0.95rem; }

.problems {
  margin: 0;
  padding: 0;
  color: var(--destructive);
  font-size: 0.82rem;
  list-style: none;
  overflow-wrap: anywhere;
}

.preview {
  display: grid;
  place-content: safe center;
  gap: 0.5rem;
  max-height: 14rem;
  padding: 0.8rem;
  overflow: auto;
  border-radius: 10px;
  background: var(--background);
}

.desks { display: flex; gap: 1.2rem; }
.bank { display: flex; gap: 2px; }

.bank span {
  min-width: 1.8rem;
  padding: 0.25rem;
  border-radius: 4px;
  background: var(--playing);
  font-size: 0.7rem;
  text-align: center;
  white-space: nowrap;
}

footer { flex-wrap: wrap; align-items: center; }
.aside { margin-right: auto; }
