ul { margin: 0; padding: 0; list-style: none; }

li {
  display: grid;
  margin: 0;
  padding-block: 0.625rem;
  border-block-start: 1px solid var(--border);
}

li > :global(.changes) { margin-block-start: 0.375rem; }
li p { font-size: 0.8125rem; }

h4 { margin: 0; font: 600 1.0625rem var(--font-heading); }
