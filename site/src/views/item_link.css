.item-link {
  display: inline-flex;
  align-items: center;
  gap: 0.3rem;
  width: auto;
  max-width: 100%;
  padding: 0.125rem 0.5rem;
  border: 1px solid var(--border);
  border-radius: 0.8rem;
  background: var(--sheet);
  font-size: 0.8125rem;
  overflow-wrap: anywhere;
}

.item-link:hover { border-color: var(--input); }

.item-link :global(svg) {
  flex: none;
  width: 0.8rem;
  height: 0.8rem;
  color: var(--muted-foreground);
}

.item-link.equipment { border: 1px dashed var(--may-contain); background: var(--may-contain-tint); }
.item-link.equipment :global(svg) { color: var(--may-contain); }
