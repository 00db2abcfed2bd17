.changes { display: flex; flex-wrap: wrap; gap: 0.25rem; margin: 0; padding: 0; list-style: none; }

li {
  display: flex;
  flex-wrap: wrap;
  align-items: center;
  gap: 0 0.3rem;
  margin: 0;
  padding: 0.125rem 0.5rem;
  border-radius: 6px;
  background: var(--secondary);
  color: var(--foreground);
  font-size: 0.8125rem;
}

li :global(svg) { width: 0.75rem; height: 0.75rem; }
.note { flex-basis: 100%; }

li.contains { background: var(--contains-tint); }
li.may_contain { background: var(--may-contain-tint); }
li.unknown { background: var(--unknown-tint); }
