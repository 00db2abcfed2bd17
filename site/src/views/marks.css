.symbol {
  display: inline-grid;
  flex: none;
  place-items: center;
  box-sizing: border-box;
  width: 15px;
  height: 15px;
  border-radius: 50%;
  vertical-align: -2px;
  print-color-adjust: exact;
  forced-color-adjust: none;
}

.symbol.contains { background: var(--contains); }

.symbol.may_contain {
  border: 2px solid var(--may-contain);
  background: linear-gradient(90deg, var(--may-contain) 50%, transparent 50%);
}

.symbol.unknown { border-radius: 4px; background: var(--unknown); }
.symbol.unknown::before { content: "?"; color: var(--sheet); font: 700 12px/1 var(--font-sans); }

.symbol.absent::before { content: ""; width: 9px; height: 2px; background: var(--absent); }

.cell-mark {
  position: relative;
  display: inline-flex;
  align-items: center;
  gap: 4px;
  vertical-align: middle;
}

.omit { width: 14px; height: 14px; color: var(--omit); }

.legend {
  display: flex;
  flex-wrap: wrap;
  flex: 1 1 14rem;
  justify-content: center;
  gap: 0.125rem 0.625rem;
  margin: 0;
  padding: 0;
  color: var(--muted-foreground);
  font-size: 0.75rem;
  list-style: none;
}

.legend li { display: flex; align-items: center; gap: 0.25rem; margin: 0; }

@container (width < 40rem) {
  .cell-mark { flex-wrap: wrap; justify-content: center; gap: 1px; }
  .cell-mark .omit { width: 11px; height: 11px; }
}

@media (width < 40rem) {
  .legend { justify-content: start; }
}
