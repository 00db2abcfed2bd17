// The press that selects a block, or one cell, may also end a rename that moves its rows. The grid
// then drops the block, and may have it out of sight. If those rows are still together, this
// selects them again, which scrolls to them too.
import extra/data_table
import extra/data_table/cells { Block, Cell }
import extra/data_table/grid
import ../rules/kitchen { Id }
import ./lines { Line }

data Sighting { rows: List<Id>, cell: Cell, block: Block }

pub view BlockKeeper(table: data_table.table<Line>, cursor: grid.cursor<Line>, has_focus: Bool) {
  var last: Sighting? = none
  live rows = table.matching_rows().map(line => line.id)

  fn restore(was: Sighting) {
    chosen = was.rows[was.block.top..=was.block.bottom]
    top = @rows.find(chosen[0]) else return
    bottom = top + chosen.size - 1
    if bottom >= @rows.size or @rows[top..=bottom] != chosen { return }

    // A cursor that has gone elsewhere, or is being typed in, is left alone.
    cell = Cell { ..was.cell, line: top + was.cell.line - was.block.top }
    if cursor.cell != cell or cursor.editing is not none { return }
    cursor.go_to(Cell {
      line: if cell.line == top { bottom } else { top },
      column: if cell.column == was.block.left { was.block.right } else { was.block.left },
    })

    cursor.go_to(cell, extend: true)
  }

  task watch {
    restart on @rows, cursor.block

    if @last.take() is some(was) and was.rows != @rows and has_focus { restore(was) }
    cell = cursor.cell else return
    block = cursor.block else return
    @last = Sighting { rows: @rows, cell, block }
  }
}
