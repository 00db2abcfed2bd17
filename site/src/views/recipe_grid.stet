// The rows that are worked out: dishes, preps and equipment.
import extra/data_table
import extra/data_table/grid
import widgets/tabs
import ../rules/allergens { Allergen }
import ../rules/kitchen { Kind }
import ../rules/matrix
import ../store
import ./lines { Line }
import ./marks { CellMark, Legend }

table tab_title(kind: Kind) -> Str {
  :dish       => "Dishes"
  :prep       => "Sauces and preps"
  :equipment  => "Shared equipment"
  :ingredient => "Ingredients"
}

pub view RecipePane() {
  var kind = Kind.dish

  <section class="grid-pane" aria-label="Recipes">
    <header>
      <tabs.Tabs
        id="kinds"
        aria-label="Rows"
        items={[Kind.dish, :prep, :equipment]}
        selected={@kind}
        on.select={@kind = value}
      >
        view label(tab) { {tab_title(tab)} }
      </tabs.Tabs>
      <Legend/>
    </header>
    <tabs.Panel id="kinds" class="grid-body"><RecipeGrid kind={@kind} key={@kind}/></tabs.Panel>
  </section>
}

view RecipeGrid(kind: Kind) {
  live rows = if kind == :dish { store.dishes } else { matrix.rows_of(store.current, kind) }
  live row_by_id = Map.of(@rows, row => (row.id, row))
  live table = data_table.table(
    @rows.map(row => Line(row.id, row.name, allergen => row.cell(allergen).finding.title())),
    line => "{line.id}",
    lines.columns("Name", store.current.tracked),
    is_paged: false,
  )
  live cursor = grid.cursor(@table, can_edit: (_, _) => false)

  <grid.Grid
    table={@table}
    cursor={@cursor}
    label={tab_title(kind)}
    class="matrix pin-first"
    id="recipes"
  >
    view cell(line, field) {
      row = @row_by_id.get(line.id) else return
      if Allergen.from_name(field) is some(allergen) {
        <CellMark cell={row.cell(allergen)}/>
      } else {
        <span data-name={line.name}>{line.name}</span>
      }
    }
  </grid.Grid>
}
