.parts { margin: 0; padding: 0; outline: none; list-style: none; }
.parts:empty { display: none; }

.parts li { display: flex; align-items: center; gap: 0.5rem; margin: 0; padding-block: 0.125rem; }
.parts li + li { border-block-start: 1px solid var(--border); }
.parts li > span { flex: 1; min-width: 0; }

.parts label { color: var(--muted-foreground); font-size: 0.8125rem; font-weight: 400; }
.parts label:has(:checked) { color: var(--omit); }
