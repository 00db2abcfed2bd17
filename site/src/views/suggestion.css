strong { display: flex; gap: 0.5rem; color: var(--omit); }
strong :global(svg) { flex: none; margin-block-start: 0.15rem; }

.brings { margin: 0; color: var(--contains); font-size: 0.875rem; font-weight: 600; }
