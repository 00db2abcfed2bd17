h2 { margin: 0; font: 600 0.875rem var(--font-sans); }

.fill { display: flex; gap: 0.25rem; }

.cell-mark { display: inline-flex; border-radius: 50%; vertical-align: middle; }
.source { outline: 2px solid var(--foreground); outline-offset: 3px; }
