aside {
  display: flex;
  flex-direction: column;
  gap: 1.25rem;
  padding: 1rem 1.25rem 1.5rem;
  overflow-y: auto;
  border-inline-start: 1px solid var(--border);
  outline: none;
  background: var(--paper);
}

aside > :global(*) { flex: none; }
aside :global(section) { display: grid; grid-template-columns: minmax(0, 1fr); gap: 0.5rem; }
aside :global(p) { margin: 0; }

aside :global(button.link) { justify-self: start; font-size: 0.8125rem; }

header { display: flex; align-items: start; gap: 0.25rem; }
hgroup { display: block; flex: 1; min-width: 0; }
h2 { margin: 0; font-size: 1.6rem; line-height: 1.2; overflow-wrap: anywhere; }

hgroup p,
aside :global(h3) {
  display: flex;
  align-items: center;
  gap: 0.3rem;
  margin: 0;
  color: var(--muted-foreground);
  font: 600 0.6875rem / 1.6 var(--font-sans);
  letter-spacing: 0.08em;
  text-transform: uppercase;
}

/* On a narrow screen a selection opens from the bottom, and the overview follows the grids. */
@media (width < 56rem) {
  aside { overflow: visible; border-inline-start: 0; }

  aside.is-open {
    position: fixed;
    z-index: 10;
    inset: auto 0 0;
    max-height: 50dvh;
    overflow-y: auto;
    overscroll-behavior: contain;
    border-radius: 1rem 1rem 0 0;
    box-shadow: 0 0 0 1px var(--border), 0 -0.5rem 2rem rgb(0 0 0 / 0.25);
    animation: rise 0.4s cubic-bezier(0.2, 0.9, 0.3, 1);
  }
}

/* It takes no presses as it rises, or a double tap on a cell could change a mark in the panel. */
@keyframes rise {
  from { translate: 0 100%; pointer-events: none; }
  to { pointer-events: none; }
}
