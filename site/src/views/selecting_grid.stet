// A grid whose cell cursor is kept in step with the page's selection, in both directions.
// matrix_edits.stet tells where that comes in the order of a press.
import extra/data_table
import extra/data_table/cells { Block, Cell }
import extra/data_table/grid
import ../rules/allergens { Allergen }
import ../rules/kitchen { Id }
import ../selection { Selection }
import ./grid_rows { GridRow }
import ./menu_tag { MenuTag }

// It leaves out where the selected row is. The cursor stays with its row by itself, so a rename
// that only moves that row mustn't pull it back from a cell that has just been pressed.
data Target { selected: Selection? = none, is_shown: Bool = false }

data Layout { rows: List<Id> = [], block: Block? = none }

data Sighting { rows: List<Id>, cell: Cell, block: Block }

pub view SelectingGrid(
  table: data_table.table<GridRow>,
  cursor: grid.cursor<GridRow>,
  label: Str,
  empty: Str = "",
  mark: view(GridRow, Allergen),
  ...div,
) {
  var has_focus = false
  live rows = table.matching_rows().map(row => row.id)
  live selected_cell = cell_of(selection.current)
  live target = Target { selected: selection.current, is_shown: @selected_cell is not none }
  live layout = Layout { rows: @rows, block: cursor.block }

  // What each step of `steer_cursor` saw when it last ran.
  var last_target = Target {}
  var last_cell: Cell? = none
  var last_layout = Layout {}

  // The layout as `keep_block` left it, and where the cursor was then.
  var kept: Sighting? = none

  fn cell_of(selected: Selection?) -> Cell? {
    wanted = try selected
    field = wanted.allergen?.name else "name"
    Cell {
      line: try @rows.find(wanted.id),
      column: try table.visible_columns.find_where(column => column.field == field),
    }
  }

  // Each step runs if what it goes by has changed, and sees what the steps above it did. So a new
  // selection wins over a cursor that has moved too. Getting the focus selects nothing, since Tab
  // passes through the grids on its way to the panel.
  task steer_cursor {
    restart on @target, cursor.cell, @layout

    if replace(edit @last_target, @target) != @target { go_to_selection() }
    if replace(edit @last_cell, cursor.cell) != cursor.cell and @has_focus { select_at_cursor() }
    if replace(edit @last_layout, @layout) != @layout { keep_block() }
  }

  fn go_to_selection() {
    selected = selection.current else return
    if @selected_cell is some(cell) {
      if cursor.cell != cell { cursor.go_to(cell) }
    } else if @has_focus and table.records.any(row => row.id == selected.id) {
      // A rename has taken the row out of the search, which would leave the cursor on another.
      table.show(table.shown_query.with_search(""))
    }
  }

  fn select_at_cursor() {
    cell = cursor.cell else return
    id = @rows.get(cell.line) else return
    selection.select(id, Allergen.from_name(table.visible_columns[cell.column].field))
  }

  fn keep_block() {
    if @kept.take() is some(was) and was.rows != @rows and @has_focus { restore_block(was) }
    cell = cursor.cell else return
    block = cursor.block else return
    @kept = Sighting { rows: @rows, cell, block }
  }

  // When a rename moves a block's rows, the grid drops the block, and may have it out of sight. If
  // those rows are still together, this selects them again, which scrolls to them too.
  fn restore_block(was: Sighting) {
    chosen = was.rows[was.block.top..=was.block.bottom]
    top = @rows.find(chosen[0]) else return
    bottom = top + chosen.size - 1
    if bottom >= @rows.size or @rows[top..=bottom] != chosen { return }

    // A cursor that has gone elsewhere, or is being typed in, is left alone.
    cell = Cell { ..was.cell, line: top + was.cell.line - was.block.top }
    if cursor.cell != cell or cursor.editing is not none { return }
    cursor.go_to(Cell {
      line: if cell.line == top { bottom } else { top },
      column: if cell.column == was.block.left { was.block.right } else { was.block.left },
    })

    cursor.go_to(cell, extend: true)
  }

  // The grid drags out a block from a mousedown until a pointerup inside it. A tap sends those the
  // other way round, and a mouse may be let go outside, which would leave a swipe to drag on.
  task end_drags {
    loop {
      await Window.wait_for(["mouseup"])
      cursor.end_drag()
    }
  }

  // Enter is heard as it comes up, since the grid keeps its keydown.
  <grid.Grid
    table={table}
    cursor={cursor}
    label={label}
    empty={empty}
    class="matrix pin-first"
    style.--allergens="{table.visible_columns.size - 1}"
    class.has-selection={@selected_cell is not none}
    class.has-block={cursor.block is some(it) and (it.top < it.bottom or it.left < it.right)}
    on.click={select_at_cursor()}
    on.keyup.enter={select_at_cursor()}
    on.focusin={@has_focus = true}
    on.focusout={@has_focus = false}
    ...
  >
    view cell(row, field) {
      if Allergen.from_name(field) is some(allergen) {
        mark(row, allergen)
      } else {
        <span data-name={row.name}>{row.name}</span>
        <MenuTag id={row.id}/>
      }
    }
  </grid.Grid>
}
