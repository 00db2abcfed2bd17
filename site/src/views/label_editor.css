.label-editor > div {
  display: grid;
  grid-template-columns: minmax(7.25rem, 1fr) repeat(4, minmax(0, 3.4rem));
  align-items: center;
  gap: 2px;
  padding: 1px 0;
}

.headings {
  color: var(--muted-foreground);
  font-size: 0.6875rem;
  line-height: 1.1;
  text-align: center;
}

.label-editor > .headings { align-items: end; padding-block-end: 0.25rem; }

.label-editor > small { display: block; padding-block-end: 0.25rem; font-size: 0.75rem; }

[role="group"] > span { display: flex; align-items: center; gap: 0.5rem; }
[role="group"] > span :global(svg) { flex: none; color: var(--muted-foreground); }
.current > span { font-weight: 700; }

[role="group"] button {
  display: grid;
  place-items: center;
  min-height: 1.75rem;
  border: 1px solid transparent;
  border-radius: 6px;
}

[role="group"] button:hover { border-color: var(--input); }
[aria-pressed="false"] > :global(.symbol) { opacity: 0.22; filter: grayscale(1); }

[role="group"] [aria-pressed="true"] { border-color: var(--absent); background: var(--sheet); }

[role="group"] .contains[aria-pressed="true"] {
  border-color: var(--contains);
  background: var(--contains-tint);
}

[role="group"] .may_contain[aria-pressed="true"] {
  border-color: var(--may-contain);
  background: var(--may-contain-tint);
}

[role="group"] .unknown[aria-pressed="true"] {
  border-color: var(--unknown);
  background: var(--unknown-tint);
}
