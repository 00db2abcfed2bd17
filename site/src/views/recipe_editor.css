.parts { margin: 0; padding: 0; outline: none; list-style: none; }
.parts:empty { display: none; }

.parts li { display: flex; flex-wrap: wrap; align-items: center; gap: 0 0.5rem; margin: 0; }
.parts > li { padding-block: 0.125rem; }
.parts > li + li { border-block-start: 1px solid var(--border); }
.parts li > span { flex: 1; min-width: 0; }

.parts label { color: var(--muted-foreground); font-size: 0.8125rem; font-weight: 400; }
.parts label:has(:checked) { color: var(--omit); }

.add-stand-in { gap: 0.125rem; padding-inline: 0.25rem; color: var(--muted-foreground); font-weight: 400; }

.stand-ins, .picker { flex: 0 0 100%; box-sizing: border-box; padding: 0; padding-inline-start: 1rem; }
.stand-ins { margin: 0; list-style: none; }
.stand-ins i { color: var(--muted-foreground); font-family: var(--font-heading); }
.picker { display: grid; padding-block: 0.25rem; }
