@import "stet/look";

@palette { color: #2c6152; gray: warm }

:root {
  --font-heading: "Iowan Old Style", "Palatino Linotype", Palatino, Georgia, "Liberation Serif", serif;
  --radius: 8px;

  --paper: light-dark(#f7f3ea, #171614);
  --sheet: light-dark(#fffefb, #1f1e1b);
  --bar: light-dark(#24463c, #16302a);
  --on-bar: #f7f2e7;

  --contains: light-dark(#b92d1c, #ff8b76);
  --contains-tint: light-dark(#fbe6e0, #44241f);
  --may-contain: light-dark(#9c6100, #f2b94b);
  --may-contain-tint: light-dark(#fdf1d4, #3a2f17);
  --unknown: light-dark(#6248b8, #b9a6ff);
  --unknown-tint: light-dark(#ece7fb, #2d2745);
  --absent: light-dark(#8c877a, #7d796f);
  --omit: light-dark(#17705a, #6fd6b4);
  --omit-tint: light-dark(#e1f3ea, #173229);
  --block: light-dark(#2c615229, #6fd6b426);
}

body { background: var(--paper); }

h1, h2 { font-family: var(--font-heading); font-weight: 600; letter-spacing: 0; }

/* The data table's parts are drawn by its package, so they're restyled here. */
.matrix { container-type: inline-size; margin: 0; padding: 0; background: var(--sheet); }

.matrix table {
  width: 100%;
  min-width: calc(7.25rem + var(--allergens) * var(--least-column, 1.75rem));
}

.matrix thead th:first-child { width: clamp(7.25rem, 21cqw, 16rem); }

.matrix thead th:not(:first-child) { width: auto; }
.matrix thead th { background: var(--sheet); font-size: 0.75rem; font-weight: 600; }
.matrix :is(th, td):not(:first-child) { padding-inline: 0; text-align: center; }
.matrix tr > :first-child { padding-inline-start: 1rem; }
.matrix tbody tr { --row-background: var(--sheet); height: auto; }
.matrix tbody td { height: 1.875rem; padding-block: 0; transition: background-color 0.35s; }

.matrix tbody td + td {
  border-inline-start: 1px solid color-mix(in srgb, var(--border) 55%, transparent);
}

/* The grid's own shading for a block is a color, which a mark's tint would replace. */
.matrix td[aria-selected="true"] { background-color: var(--row-background); }

.matrix td:has(.cell-mark.contains) { background: var(--contains-tint); }
.matrix td:has(.cell-mark.may_contain) { background: var(--may-contain-tint); }
.matrix td:has(.cell-mark.unknown) { background: var(--unknown-tint); }

/* Beside its name, the tag would be cut off. It goes below, in a taller row. */
.matrix td:has(.off-menu) { padding-block: 0.375rem; line-height: 1.2; }

.matrix .off-menu {
  display: block;
  width: fit-content;
  min-height: 0;
  margin-block-start: 0.125rem;
  padding-block: 0.0625rem;
  font-size: 0.6875rem;
  line-height: 1.15;
}

/* Headings are turned on end when there isn't room for them, so that every column stays in view. */
@container (width < 55rem) {
  .matrix thead th:not(:first-child) {
    height: 5.5rem;
    padding: 0.375rem 0;
    text-align: end;
    vertical-align: middle;
    writing-mode: vertical-rl;
  }
}

@container (width < 86rem) {
  .matrix thead:has(th:nth-child(11)) th:not(:first-child) {
    height: 5.5rem;
    padding: 0.375rem 0;
    text-align: end;
    vertical-align: middle;
    writing-mode: vertical-rl;
  }
}

/* A grid under its toolbar, filling the room that it's given. */
.grid-pane {
  display: flex;
  flex-direction: column;
  height: 100%;
  min-height: 0;
  background: var(--sheet);
}

.grid-pane > header {
  display: flex;
  flex-wrap: wrap;
  align-items: center;
  gap: 0.375rem 0.75rem;
  padding: 0.5rem 1rem;
  background: var(--paper);
  border-block-end: 1px solid var(--border);
}

.grid-pane .grid-body {
  display: flex;
  flex: 1;
  flex-direction: column;
  min-height: 0;
  margin: 0;
  padding: 0;
}

.grid-pane .matrix { flex: 1; min-height: 0; }

/* Each cell of a block is edged, and shaded over its mark's tint. */
.matrix.has-block:is(.has-selection, :focus-within) td[aria-selected="true"] {
  --absent: var(--muted-foreground);

  outline: 1px solid var(--primary-text);
  outline-offset: -1px;
  background-image: linear-gradient(var(--block), var(--block));

  &.is-current { outline-width: 3px; outline-offset: -3px; }
}

/* Each grid has a cursor of its own, and only the one that's in use is shown. */
.matrix:not(.has-selection, :focus-within) td { outline: none; box-shadow: none; }

/* The line under a grid says what it has just done, and the rest of the time has a hint. */
.grid-news {
  margin: 0;
  padding: 0.25rem 1rem;
  border-block-start: 1px solid var(--border);
  background: var(--paper);
  font-size: 0.75rem;
}

#recipes + .grid-news:empty { min-height: 0; padding: 0; border: 0; }
#ingredients + .grid-news:empty::before {
  content: "Type contains, may contain, absent or unknown in a cell, or just c, m, a or u, then Tab. You can paste from a spreadsheet too.";
}

.chips { display: flex; flex-wrap: wrap; gap: 0.375rem; }

small { color: var(--muted-foreground); }

/* A screen that's read from top to bottom, with its content on sheets. */
.screen {
  display: grid;
  grid-template-columns: minmax(0, 1fr);
  gap: 1.25rem;
  max-width: 80rem;
  margin-inline: auto;
  padding: 1.5rem 1.5rem 3rem;
}

.screen > header {
  display: flex;
  flex-wrap: wrap;
  align-items: end;
  justify-content: space-between;
  gap: 0.75rem;
}

.screen > header h2 { margin: 0; font-size: 1.75rem; }
.screen > header p { max-width: none; }

.sheet {
  padding: 1.25rem;
  border: 1px solid var(--border);
  border-radius: var(--radius);
  background: var(--sheet);
}

@media (width < 40rem) {
  .screen { padding-inline: 0.75rem; }
  .grid-pane > header { padding-inline: 0.5rem; column-gap: 0.5rem; }
  .matrix tr > :first-child { padding-inline: 0.5rem 0.125rem; font-size: 0.8125rem; }
  .matrix tbody td { height: 2.375rem; }
  #ingredients + .grid-news:empty::before { content: "Tap a row to fill in its label."; }
}

.sample-warning {
  max-width: none;
  margin: 0 0 1rem;
  color: var(--contains);
  font-weight: 700;
  text-align: center;
}

@media screen {
  .print-only { display: none; }
}

@page { size: landscape; margin: 1cm; }

@media print {
  :root { color-scheme: light; }
  body { background: none; }
  .screen { display: block; max-width: none; padding: 0; }
  .screen > header { display: none; }
  .matrix td { print-color-adjust: exact; }
}

.toggle {
  min-height: 1.75rem;
  padding: 0.125rem 0.625rem;
  border: 1px solid var(--border);
  border-radius: 1.5rem;
  background: var(--sheet);
  font-size: 0.8125rem;
  font-weight: 400;
  white-space: normal;
}

.toggle:hover { border-color: var(--input); }

.toggle[aria-pressed="true"] {
  border-color: var(--primary);
  background: var(--primary);
  color: var(--primary-foreground);
}
