.app { display: grid; grid-template: auto minmax(0, 1fr) / minmax(0, 1fr); height: 100dvh; }

.bar {
  display: flex;
  align-items: center;
  gap: 0.5rem 2rem;
  padding: 0.5rem 1rem;
  background: var(--bar);
  color: var(--on-bar);
}

.bar hgroup { display: block; min-width: 0; }
.bar h1 { margin: 0; overflow: hidden; color: inherit; font-size: 1.3rem; line-height: 1.2; text-overflow: ellipsis; white-space: nowrap; }
.bar p { margin: 0; color: inherit; font-size: 0.6875rem; letter-spacing: 0.08em; text-transform: uppercase; opacity: 0.8; }

main { min-height: 0; }

.tools { display: flex; gap: 0.125rem; margin-inline-start: auto; }
.tools > :global(button) { background: none; color: inherit; }
.tools > :global(button:hover:enabled) { background: rgb(255 255 255 / 0.14); }
.bar :global(:focus-visible) { outline-color: currentColor; }

.panel { position: relative; height: 100%; margin: 0; padding: 0; overflow-y: auto; }

.screens { flex: none; gap: 0.25rem; margin: 0; border: 0; box-shadow: none; }
.screens :global([role="tab"]) { min-height: 2.125rem; margin: 0; padding: 0 0.875rem; border: 0; border-radius: 2rem; box-shadow: none; color: inherit; }
.screens :global([role="tab"]:hover) { background: rgb(255 255 255 / 0.14); }
.screens :global([role="tab"][aria-selected="true"]) { background: var(--on-bar); color: var(--bar); font-weight: 600; }

.dot { display: inline-block; width: 0.5rem; height: 0.5rem; border-radius: 50%; background: #e8a020; }

@media print {
  .app { display: block; height: auto; }
  .bar { display: none; }
  .panel { height: auto; overflow: visible; }
}
