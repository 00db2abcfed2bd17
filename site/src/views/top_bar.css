.bar {
  display: flex;
  align-items: center;
  gap: 0.375rem 2rem;
  padding: 0.5rem 1rem;
  background: var(--bar);
}

hgroup { display: block; min-width: 0; }
hgroup, .screens, .sample, .tools { color: var(--on-bar); }
:is(.screens, .sample, .tools) :global(:focus-visible) { outline-color: var(--on-bar); }

h1 {
  margin: 0;
  overflow: hidden;
  color: inherit;
  font-size: 1.3rem;
  line-height: 1.2;
  text-overflow: ellipsis;
  white-space: nowrap;
}

hgroup p {
  margin: 0;
  color: inherit;
  font-size: 0.6875rem;
  letter-spacing: 0.08em;
  text-transform: uppercase;
  white-space: nowrap;
  opacity: 0.8;
}

.screens { flex: none; gap: 0.25rem; margin: 0 auto 0 0; border: 0; box-shadow: none; }

.screens :global([role="tab"]) {
  min-height: 2.125rem;
  margin: 0;
  padding: 0 0.875rem;
  border: 0;
  border-radius: 2rem;
  box-shadow: none;
  color: inherit;
}

.screens :global([role="tab"]:hover) { background: rgb(255 255 255 / 0.14); }

.screens :global([role="tab"][aria-selected="true"]) {
  background: var(--on-bar);
  color: var(--bar);
  font-weight: 600;
}

.dot {
  display: inline-block;
  flex: none;
  width: 0.5rem;
  height: 0.5rem;
  border-radius: 50%;
  background: #e8a020;
}

.sample { flex-shrink: 1000; margin: 0; font-size: 0.8125rem; }
.sample span { display: inline-flex; gap: 0.75rem; white-space: nowrap; }
.sample .link { color: #f2c879; font-size: inherit; font-weight: 600; }

.tools { display: flex; gap: 0.125rem; }
.tools button { background: none; color: inherit; }
.tools button:hover:enabled { background: rgb(255 255 255 / 0.14); }

.alert { max-width: none; margin: 0; border-radius: 0; }

@media (width < 66rem) {
  .bar { flex-wrap: wrap; column-gap: 0.5rem; }
  .screens { order: 1; max-width: 100%; overflow-x: auto; }
  .sample { order: 2; flex: 1 1 18rem; }
  hgroup { flex: 1 1 calc(100% - 9rem); }
}

@media (width < 30rem) {
  .bar { padding-inline: 0.5rem; }
  .screens { gap: 0; }
  .screens :global([role="tab"]) { padding-inline: 0.55rem; font-size: 0.8125rem; }
}

@media print {
  .bar { display: none; }
}
