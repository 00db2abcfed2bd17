.settings { display: grid; gap: 1.25rem; }
section { display: grid; justify-items: start; gap: 0.5rem; }

h2, h3 { margin: 0; }
h2 { font-size: 1.4rem; }
h3 { font: 600 0.875rem var(--font-sans); }

.choices {
  display: grid;
  grid-template-columns: repeat(auto-fill, minmax(7.5rem, 1fr));
  gap: 0.375rem;
  width: 100%;
}

footer { display: flex; flex-wrap: wrap; align-items: center; gap: 1rem; }
