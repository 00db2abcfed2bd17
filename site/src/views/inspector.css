aside {
  display: flex;
  flex-direction: column;
  gap: 1.25rem;
  padding: 1rem 1.25rem 1.5rem;
  overflow-y: auto;
  border-inline-start: 1px solid var(--border);
  outline: none;
  background: var(--paper);
}

aside > :global(*) { flex: none; }
aside :global(section) { display: grid; grid-template-columns: minmax(0, 1fr); gap: 0.5rem; }
aside :global(p) { margin: 0; }

aside :global(button.link) { justify-self: start; font-size: 0.8125rem; }

header { display: flex; align-items: start; gap: 0.25rem; }
hgroup { display: block; flex: 1; min-width: 0; }
h2 { margin: 0; font-size: 1.6rem; line-height: 1.2; overflow-wrap: anywhere; }

hgroup p,
aside :global(h3) {
  display: flex;
  align-items: center;
  gap: 0.3rem;
  margin: 0;
  color: var(--muted-foreground);
  font: 600 0.6875rem / 1.6 var(--font-sans);
  letter-spacing: 0.08em;
  text-transform: uppercase;
}
