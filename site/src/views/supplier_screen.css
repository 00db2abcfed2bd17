.steps {
  display: grid;
  grid-template-columns: minmax(0, 19rem) 24rem minmax(0, 1fr);
  align-items: start;
  gap: 1rem;
}

.sheet { display: grid; grid-template-columns: minmax(0, 1fr); gap: 1rem; }
.sheet :global(h3) { margin: 0; font: 600 1.2rem var(--font-heading); }
.sheet :global(p) { margin: 0; }

.supplier, .new-label { display: grid; grid-template-columns: minmax(0, 1fr); gap: 0.375rem; }

.supplier label { display: flex; align-items: center; gap: 0.5rem; }

.new-label header {
  display: flex;
  align-items: baseline;
  justify-content: space-between;
  gap: 1rem;
}

.new-label h4 { margin: 0; font-size: 1rem; }
.new-label .link { flex: none; font-size: 0.8125rem; }

footer { display: flex; justify-content: end; gap: 0.5rem; }

.steps > :first-child {
  position: sticky;
  top: 1rem;
  max-height: calc(100dvh - 11.5rem);
  overflow-y: auto;
}

@media (width < 70rem) {
  .steps { grid-template-columns: repeat(auto-fit, minmax(min(21rem, 100%), 1fr)); }
  .steps > :first-child { position: static; grid-column: 1 / -1; max-height: 45dvh; }
}
