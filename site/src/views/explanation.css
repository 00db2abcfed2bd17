.contains { --tone: var(--contains); --tint: var(--contains-tint); }
.may_contain { --tone: var(--may-contain); --tint: var(--may-contain-tint); }
.unknown { --tone: var(--unknown); --tint: var(--unknown-tint); }
.absent { --tone: var(--foreground); --tint: var(--secondary); }

.verdict {
  display: flex;
  align-items: center;
  gap: 0.875rem;
  padding: 0.875rem 1rem;
  border-radius: var(--radius);
  background: var(--tint);
}

.verdict > :global(svg) {
  flex: none;
  width: 2rem;
  height: 2rem;
  color: var(--tone);
  stroke-width: 1.5;
}

.verdict strong { color: var(--tone); font-size: 1.125rem; }
.verdict p, .advice p { font-size: 0.8125rem; }

.paths { display: grid; gap: 0.5rem; margin: 0; padding: 0; list-style: none; }

.paths li {
  display: grid;
  margin: 0;
  padding: 0.625rem 0.875rem;
  border: 1px solid var(--border);
  border-radius: var(--radius);
  background: var(--sheet);
}

.paths b { z-index: 1; display: flex; align-items: center; gap: 0.625rem; color: var(--tone); }
.paths b :global(.symbol.may_contain) { background-color: var(--sheet); }
.paths i { flex: none; color: var(--muted-foreground); font-family: var(--font-heading); }

.step {
  position: relative;
  display: flex;
  align-items: center;
  gap: 0.5rem;
  padding: 0.125rem 0 0.125rem 1.5625rem;
}

/* The rail comes down from the stop above, and ends in this stop's ring. */
.step::before,
.step::after { content: ""; position: absolute; box-sizing: border-box; }
.step::before { inset: calc(-50% + 4px) auto 50% 6.5px; border-left: 2px solid var(--tone); }

.step::after {
  top: calc(50% - 4.5px);
  left: 3px;
  width: 9px;
  height: 9px;
  border: 2px solid var(--tone);
  border-radius: 50%;
  background: var(--sheet);
}

.crossing::before, .crossing ~ .step::before { border-left-style: dotted; }
.crossing::after { border-radius: 1px; background: var(--tone); rotate: 45deg; }

.advice { padding: 0.75rem 1rem; border: 1px dashed var(--input); border-radius: var(--radius); }
.advice strong { display: flex; gap: 0.5rem; }
.advice strong :global(svg) { flex: none; margin-block-start: 0.15rem; }
.advice.works { border-color: var(--omit); background: var(--omit-tint); }
