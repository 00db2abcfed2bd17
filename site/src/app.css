.app { display: grid; grid-template: auto minmax(0, 1fr) / minmax(0, 1fr); height: 100dvh; }

.bar {
  display: flex;
  align-items: center;
  gap: 0.5rem 2rem;
  padding: 0.5rem 1rem;
  background: var(--bar);
  color: var(--on-bar);
}

.bar hgroup { display: block; min-width: 0; }
.bar h1 { margin: 0; overflow: hidden; color: inherit; font-size: 1.3rem; line-height: 1.2; text-overflow: ellipsis; white-space: nowrap; }
.bar p { margin: 0; color: inherit; font-size: 0.6875rem; letter-spacing: 0.08em; text-transform: uppercase; opacity: 0.8; }

main { min-height: 0; }

.tools { display: flex; gap: 0.125rem; margin-inline-start: auto; }
.tools > :global(button) { background: none; color: inherit; }
.tools > :global(button:hover:enabled) { background: rgb(255 255 255 / 0.14); }
.bar :global(:focus-visible) { outline-color: currentColor; }
