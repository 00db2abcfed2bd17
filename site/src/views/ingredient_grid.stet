// The grid where the cook types what each ingredient's label says.
import browser
import extra/data_table
import extra/data_table/clipboard_text
import extra/data_table/grid
import widgets/toasts
import ../matrix_edits { MarkedCell }
import ../rules/allergens { Allergen, Mark, gluten_hint }
import ../rules/kitchen { Id }
import ../rules/paths
import ../rules/sheets { BadRow }
import ../selection
import ../store
import ./add_button { AddButton }
import ./grid_rows { GridRow }
import ./marks { Symbol }
import ./selecting_grid { SelectingGrid }

// The cells that the selected mark comes from, which are ringed.
live sources: List<(Id, Allergen)> = if selection.current is some(it)
    and it.allergen is some(allergen)
    and not store.current.is_a(it.id, :ingredient) {
  paths.paths_to(store.current, it.id, allergen).map(path => (path.source, allergen))
} else {
  []
}

fn row_for(id: Id) -> GridRow {
  item = store.current.items[id]
  GridRow(id, item.name, allergen => item.label.mark(allergen).title)
}

fn record_sheet(rows: [List<Text>]) {
  // The columns are those on the screen, even if another tab has only just changed them.
  columns = copy store.current.tracked
  store.change(kitchen => {
    count = sheets.mark_by_name(edit kitchen, columns, rows) catch BadRow(bad) {
      toasts.show("Nothing was changed. {bad.explain()}", kind: :warning, duration: 15s)
      return
    }

    toasts.show("Marked {count.with_noun("ingredient", "ingredients")}.", kind: :success)
  })
}

pub view IngredientPane() {
  live table = data_table.table(
    store.current.all(:ingredient).map(id => row_for(id)),
    row => "{row.id}",
    grid_rows.columns("Ingredient", store.current.tracked),
    is_paged: false,
  )
  live cursor =
    grid.cursor(@table, can_edit: (_, field) => field != "name", on.edit: record_typed(value))
  live has_cell = selection.current is some(it)
    and @table.matching_rows().any(row => row.id == it.id)
    and @cursor.block is some(block)
    and block.right > 0

  fn record_typed(edits: [grid.Edit<GridRow>]) {
    var marked = List<MarkedCell>()
    for change in edits {
      for field in change.fields {
        allergen = Allergen.from_name(field) else panic("only marks can be edited")
        mark =
          sheets.read_mark(@table.cell_text(change.after, field)) else panic("the grid checked it")
        marked.push(MarkedCell { ingredient: change.after.id, allergen, mark })
      }
    }

    matrix_edits.save_typed(:marks(marked))
  }

  fn fill_block(mark: Mark) {
    block = @cursor.block else return
    ingredients = @table.matching_rows()[block.top..=block.bottom].map(row => row.id)
    columns = @table.visible_columns[block.left..=block.right]
    allergens = columns.filter_map(column => Allergen.from_name(column.field))

    await matrix_edits.end_typing(@cursor.id)
    matrix_edits.mark_cells(ingredients, allergens, mark)
  }

  // The grid would lay the rows over the cells below the cursor, whatever their names. So this
  // hears a paste on its way down to the grid, and keeps one that begins in the name column.
  fn take_named_paste(event: ClipboardEvent) {
    if @cursor.block?.left != 0 or @cursor.editing is not none { return }
    event.stop_propagation()
    event.prevent_default()
    @cursor.cancel()  // This clears the line under the grid, which is about an earlier change.
    text = event.clipboard_data?.get_data("text/plain") else return
    record_sheet(clipboard_text.read(text))
  }

  <section class="grid-pane" aria-label="Ingredients">
    <header>
      <h2>"Ingredients"</h2>
      <data_table.Search table={@table} label="Find an ingredient"/>
      // A press here leaves the focus alone, or a rename could move the block before it's read.
      <div
        class="fill"
        role="group"
        aria-label="Mark the selected cells"
        on.mousedown={event.prevent_default()}
      >
        for mark in Mark.all {
          <button class="small" disabled={not @has_cell} on.click={await fill_block(mark)}>
            <Symbol mark={mark}/>{mark.title}
          </button>
        }
      </div>
      <AddButton kind={:ingredient}/>
      if store.current.tracked.has(:gluten) { <small>{gluten_hint}</small> }
    </header>
    <div
      class="grid-body"
      on.mount={element.on_paste(pasted => take_named_paste(pasted), capture: true)}
    >
      <SelectingGrid
        table={@table}
        cursor={@cursor}
        label="Ingredients"
        empty="No ingredients yet. Add one here, or type it into a recipe."
        id="ingredients"
      >
        view mark(row, allergen) {
          recorded = store.current.items.get(row.id)?.label.mark(allergen) else return
          <span class="cell-mark {recorded.name}" class.source={@sources.has((row.id, allergen))}>
            <Symbol mark={recorded}/><span class="sr-only">{recorded.title}</span>
          </span>
        }
      </SelectingGrid>
    </div>
  </section>
}
