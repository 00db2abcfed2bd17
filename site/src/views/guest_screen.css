.allergens {
  display: grid;
  grid-template-columns: repeat(auto-fit, minmax(6.5rem, 1fr));
  gap: 0.5rem;
}

.allergens .toggle {
  flex-direction: column;
  gap: 0.375rem;
  height: auto;
  padding: 0.875rem 0.25rem;
  border-radius: var(--radius);
  font-size: 0.875rem;
}

.allergens :global(svg) { width: 1.75rem; height: 1.75rem; stroke-width: 1.5; }

p.sheet { max-width: none; margin: 0; padding-block: 3rem; text-align: center; }

.answers {
  display: grid;
  grid-template-columns: repeat(auto-fit, minmax(min(17rem, 100%), 1fr));
  align-items: start;
  gap: 1rem;
}

.answers .sheet { border-block-start: 4px solid var(--omit); }
.answers #ruled-out { border-block-start-color: var(--contains); }

h3 {
  display: flex;
  align-items: center;
  justify-content: space-between;
  margin: 0 0 0.5rem;
  font: 600 1.2rem var(--font-heading);
}

ul { margin: 0; padding: 0; list-style: none; }

li {
  display: grid;
  margin: 0;
  padding-block: 0.5rem;
  border-block-start: 1px solid var(--border);
  overflow-wrap: anywhere;
}

li > :global(strong) { font-weight: 400; }

.reasons { display: flex; flex-wrap: wrap; gap: 0 0.875rem; }

.reasons button {
  display: inline-flex;
  align-items: center;
  gap: 0.375rem;
  width: auto;
  padding-block: 0.125rem;
  color: var(--muted-foreground);
  font-size: 0.8125rem;
}

.reasons button:hover { text-decoration: underline; }
