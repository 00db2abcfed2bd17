// A grid whose cell cursor is kept in step with the page's selection, in both directions.
import extra/data_table
import extra/data_table/cells
import extra/data_table/grid
import ../rules/allergens { Allergen }
import ../selection { Selection }
import ./block_keeper { BlockKeeper }
import ./lines { Line }
import ./menu_tag { MenuTag }

pub view SelectingGrid(
  table: data_table.table<Line>,
  cursor: grid.cursor<Line>,
  label: Str,
  empty: Str = "",
  mark: view(Line, Allergen),
  ...div,
) {
  var has_focus = false
  live selected_cell = cell_of(selection.current)

  fn cell_of(selected: Selection?) -> cells.Cell? {
    wanted = try selected
    field = wanted.allergen?.name else "name"
    cells.Cell {
      line: try table.matching_rows().find_where(line => line.id == wanted.id),
      column: try table.visible_columns.find_where(column => column.field == field),
    }
  }

  fn select_at_cursor() {
    cell = cursor.cell else return
    rows = table.matching_rows()
    line = rows.get(cell.line) else return
    selection.select(line.id, Allergen.from_name(table.visible_columns[cell.column].field))
  }

  // The cursor stays with its row by itself, so a rename that only moves the selected row mustn't
  // pull it back from a cell that has just been pressed. This comes first, so that it wins.
  task follow_selection {
    restart on selection.current, @selected_cell is none

    selected = selection.current else return
    if @selected_cell is some(cell) {
      if cursor.cell != cell { cursor.go_to(cell) }
    } else if @has_focus and table.records.any(line => line.id == selected.id) {
      // A rename has taken the row out of the search, which would leave the cursor on another.
      table.show(table.shown_query.with_search(""))
    }
  }

  // Getting the focus selects nothing, since Tab passes through the grids on its way to the panel.
  // Enter is heard as it comes up, since the grid keeps its keydown.
  task follow_cursor {
    restart on cursor.cell

    if @has_focus { select_at_cursor() }
  }

  // The grid drags out a block from a mousedown until a pointerup inside it. A tap sends those the
  // other way round, and a mouse may be let go outside, which would leave a swipe to drag on.
  task end_drags {
    loop {
      await Window.wait_for(["mouseup"])
      cursor.end_drag()
    }
  }

  <BlockKeeper table={table} cursor={cursor} has_focus={@has_focus}/>
  <grid.Grid
    table={table}
    cursor={cursor}
    label={label}
    empty={empty}
    class="matrix pin-first"
    style.--allergens="{table.visible_columns.size - 1}"
    class.has-selection={@selected_cell is not none}
    class.has-block={cursor.block is some(it) and (it.top < it.bottom or it.left < it.right)}
    on.click={select_at_cursor()}
    on.keyup.enter={select_at_cursor()}
    on.focusin={@has_focus = true}
    on.focusout={@has_focus = false}
    ...
  >
    view cell(line, field) {
      if Allergen.from_name(field) is some(allergen) {
        mark(line, allergen)
      } else {
        <span data-name={line.name}>{line.name}</span>
        <MenuTag id={line.id}/>
      }
    }
  </grid.Grid>
}
