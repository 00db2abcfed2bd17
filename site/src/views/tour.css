section {
  margin-block-start: auto;
  padding-block-start: 1rem;
  border-block-start: 1px solid var(--border);
}
