h2 { margin: 0; font: 600 0.875rem var(--font-sans); }

header :global(input) { flex: 1 1 10rem; width: 10rem; max-width: 16rem; }

header > small { flex: 1 1 100%; font-size: 0.75rem; line-height: 1.1; }

.fill { display: flex; gap: 0.25rem; }

.cell-mark { display: inline-flex; border-radius: 50%; vertical-align: middle; }
.source { outline: 2px solid var(--foreground); outline-offset: 3px; }

/* A phone has the same buttons in the panel, beside each allergen. */
@media (width < 40rem) {
  .fill { display: none; }
  h2 { display: none; }
}
