<style>
.allergen-table { overflow-x: auto; }
.allergen-table table { width: 100%; border-collapse: collapse; background: #fff; color: #1c1a17; }
.allergen-table caption { padding: 0.5em 0; font-size: 1.4em; font-weight: 700; text-align: left; }
.allergen-table caption strong { color: #b92d1c; font-size: 0.75em; }
.allergen-table th, .allergen-table td { padding: 0.5em; border-bottom: 1px solid #ddd8cc; }
.allergen-table th:first-child { min-width: 12em; text-align: left; }
.allergen-table td, .allergen-table thead, .allergen-table p { font-size: 0.85em; }
.allergen-table td { text-align: center; }
.allergen-table small { color: #17705a; font-weight: 400; }
.allergen-table .contains { background: #fbe6e0; color: #b92d1c; font-weight: 700; }
.allergen-table .may_contain { background: #fdf1d4; color: #875400; }
.allergen-table .unknown { background: #ece7fb; color: #6248b8; }
.allergen-table .absent { color: #757064; }
</style>
