.menu-card { --least-column: 4.1rem; padding: clamp(0.75rem, 2.5vw, 2rem); }
.menu-card h3 { margin: 0 0 1.25rem; font: 600 1.9rem var(--font-heading); text-align: center; }

.menu-card :global(.matrix thead th:first-child) {
  width: clamp(8.5rem, 100cqw - var(--allergens) * 5.1rem, 26rem);
}

.menu-card :global(.matrix tr > :first-child) { padding-inline-start: 0; }

.dish { display: grid; padding-block: 0.5rem; white-space: normal; overflow-wrap: anywhere; }
.dish b { font: 600 1.0625rem var(--font-heading); }
.dish small { color: var(--omit); font-size: 0.75rem; }

.cell-mark {
  display: block;
  padding: 0.125rem;
  font-size: 0.75rem;
  line-height: 1.2;
  white-space: normal;
}

.contains { color: var(--contains); font-weight: 700; }
.may_contain { color: var(--may-contain); }
.unknown { color: var(--unknown); }
.absent { color: var(--muted-foreground); }

footer {
  display: block;
  margin-block-start: 1.25rem;
  color: var(--muted-foreground);
  font-size: 0.8125rem;
}

footer p { max-width: none; margin: 0; }

@media print {
  .menu-card { --least-column: 0rem; padding: 0; border: 0; }
  .dish { padding-block: 0.25rem; }
  .cell-mark { font-size: 0.6875rem; }

  /* The headings are on every sheet of a long menu, so they carry the warning there. */
  .is-sample :global(thead th:first-child)::after {
    content: " (a sample, with made-up labels)";
    color: var(--contains);
    white-space: normal;
  }
}
