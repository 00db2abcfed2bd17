.symbol {
  display: inline-grid;
  flex: none;
  place-items: center;
  box-sizing: border-box;
  width: 15px;
  height: 15px;
  border-radius: 50%;
  vertical-align: -2px;
  print-color-adjust: exact;
  forced-color-adjust: none;
}

.symbol.contains { background: var(--contains); }

.symbol.may_contain {
  border: 2px solid var(--may-contain);
  background: linear-gradient(90deg, var(--may-contain) 50%, transparent 50%);
}

.symbol.unknown { border-radius: 4px; background: var(--unknown); }
.symbol.unknown::before { content: "?"; color: var(--sheet); font: 700 12px/1 var(--font-sans); }

.symbol.absent::before { content: ""; width: 9px; height: 2px; background: var(--absent); }

.cell-mark { position: relative; display: inline-flex; align-items: center; gap: 4px; vertical-align: middle; }

.omit { width: 14px; height: 14px; color: var(--omit); }

.legend {
  display: flex;
  flex-wrap: wrap;
  gap: 0.25rem 1rem;
  margin: 0;
  padding: 0;
  color: var(--muted-foreground);
  font-size: 0.8125rem;
  list-style: none;
}

.legend li { display: flex; align-items: center; gap: 0.375rem; margin: 0; }
