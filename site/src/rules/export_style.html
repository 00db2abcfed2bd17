<style>
.allergen-table { overflow-x: auto; }
.allergen-table table { width: 100%; border-collapse: collapse; background: #fff; color: #1c1a17; }
.allergen-table caption { padding: 0.5em 0; font-size: 1.4em; font-weight: 700; text-align: left; }
.allergen-table caption strong { color: #b92d1c; font-size: 0.75em; }
.allergen-table th, .allergen-table td { padding: 0.5em; border-bottom: 1px solid #ddd8cc; }
.allergen-table th:first-child { min-width: 12em; text-align: left; }
.allergen-table td, .allergen-table thead, .allergen-table p { font-size: 0.85em; }
.allergen-table td { text-align: center; }
.allergen-table small { color: #17705a; font-weight: 400; }
.allergen-table .contains { background: #fbe6e0; color: #b92d1c; font-weight: 700; }
.allergen-table .may_contain { background: #fdf1d4; color: #875400; }
.allergen-table .unknown { background: #ece7fb; color: #6248b8; }
.allergen-table .absent { color: #757064; }
@media print {
  /* Paper can't scroll, so the table has to fit the width that it's given. */
  .allergen-table { overflow: visible; container: allergen-table / inline-size; contain-intrinsic-inline-size: 450px; }
  .allergen-table table { font: 9pt/1.2 Arial, Helvetica, sans-serif; }
  .allergen-table caption, .allergen-table th:first-child { overflow-wrap: anywhere; }
  .allergen-table td, .allergen-table thead, .allergen-table small, .allergen-table p { font-size: 8pt; }
  .allergen-table th, .allergen-table td { padding: 4px 3px; }
  .allergen-table th:first-child { min-width: 110px; }
  .allergen-table tr { break-inside: avoid; }
  /* Where the words won't fit side by side, they're turned on end. */
  @container allergen-table (width < 940px) {
    .allergen-table table:has(th:nth-child(11)) tr > * + * {
      writing-mode: vertical-rl; width: 5%; height: 8.5em; padding: 3px 1px; border-left: 1px solid #ddd8cc;
    }
  }
  @container allergen-table (width < 660px) {
    .allergen-table table:has(th:nth-child(6)) tr > * + * {
      writing-mode: vertical-rl; width: 5%; height: 8.5em; padding: 3px 1px; border-left: 1px solid #ddd8cc;
    }
  }
}
</style>
