// The rows that are worked out: dishes, preps and equipment.
import extra/data_table
import extra/data_table/grid
import widgets/tabs
import ../rules/kitchen { Kind }
import ../rules/matrix
import ../selection
import ../store
import ./add_button { AddButton }
import ./grid_rows { GridRow }
import ./marks { CellMark, Legend }
import ./selecting_grid { SelectingGrid }

table tab_title(kind: Kind) -> Str {
  :dish       => "Dishes"
  :prep       => "Sauces and preps"
  :equipment  => "Shared equipment"
  :ingredient => "Ingredients"
}

pub view RecipePane() {
  <section class="grid-pane" aria-label="Recipes">
    <header>
      <tabs.Tabs
        id="kinds"
        aria-label="Rows"
        items={[Kind.dish, :prep, :equipment]}
        selected={selection.shown_kind}
        on.select={selection.show_kind(value)}
      >
        view label(tab) { {tab_title(tab)} }
      </tabs.Tabs>
      <Legend/>
      <AddButton kind={selection.shown_kind}/>
    </header>
    <tabs.Panel id="kinds" class="grid-body">
      <RecipeGrid kind={selection.shown_kind} key={selection.shown_kind}/>
    </tabs.Panel>
  </section>
}

view RecipeGrid(kind: Kind) {
  live rows = if kind == :dish { store.dishes } else { matrix.rows_of(store.current, kind) }
  live row_by_id = Map.of(@rows, row => (row.id, row))
  live table = data_table.table(
    @rows.map(row => GridRow(row.id, row.name, allergen => row.cell(allergen).finding.title())),
    row => "{row.id}",
    grid_rows.columns("Name", store.current.tracked),
    is_paged: false,
  )
  live cursor = grid.cursor(@table, can_edit: (_, _) => false)

  <SelectingGrid
    table={@table}
    cursor={@cursor}
    label={tab_title(kind)}
    empty="Nothing here yet. Press Add {kind.title} to begin."
    id="recipes"
  >
    view mark(shown, allergen) {
      if @row_by_id.get(shown.id) is some(row) { <CellMark cell={row.cell(allergen)}/> }
    }
  </SelectingGrid>
}
