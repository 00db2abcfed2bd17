// The finished matrix, which the grid, the menu and the exports all read.
import ./allergens { Allergen }
import ./findings { Finding, findings, is_right }
import ./kitchen { Id, Kind, Kitchen }
import ./garnishes { garnishes_of }
import ./omissions { has_nothing_needless, is_hopeless, omission, works }

// `leave_off` has the garnishes whose omission is suggested, and is empty if there's no suggestion.
pub data Cell { finding: Finding, leave_off: List<Id> }

pub data Row { key id: Id, name: Text, cells: List<Cell> } where cells.size == Allergen.all.size

pub fn Row.cell(self, allergen: Allergen) -> read Cell { @cells[Int(allergen)] }

pub fn row_for(kitchen: Kitchen, id: Id) -> Row {
  claim result.id == id and result.name == kitchen.name_of(id)
  claim every allergen: Allergen { is_sound(kitchen, id, allergen, result.cell(allergen)) }

  served = findings(kitchen, id, Allergen.all)
  garnishes = garnishes_of(kitchen, id)
  bare = findings(kitchen, id, Allergen.all, garnishes)

  var cells = List<Cell>()
  for at, allergen in Allergen.all {
    invariant cells.size == at
    invariant every i in 0..at { is_sound(kitchen, id, Allergen.all[i], cells[i]) }

    // Looking for an omission takes several searches, so it's skipped where there can't be one.
    is_worth_trying = served[at].mark() != :absent and bare[at].mark() == :absent
    proof omissions.is_hopeless_unless_bare_is_free(kitchen, id, garnishes, [allergen])
    leave_off = if is_worth_trying { omission(kitchen, id, [allergen]) else [] } else { [] }
    cells.push(Cell { finding: served[at], leave_off })
  }

  Row { id, name: kitchen.name_of(id), cells }
}

pub fn rows_of(kitchen: Kitchen, kind: Kind) -> List<Row> {
  claim every id: Id { result.any(row => row.id == id) == kitchen.is_a(id, kind) }
  claim every id: Id { result.count(row => row.id == id) <= 1 }
  claim every row in result { row.name == kitchen.items[row.id].name }
  claim every row in result {
    every allergen: Allergen { is_sound(kitchen, row.id, allergen, row.cell(allergen)) }
  }

  kitchen.all(kind).map(id => row_for(kitchen, id))
}

pub spec fn is_sound(kitchen: Kitchen, id: Id, allergen: Allergen, cell: Cell) -> Bool {
  is_right(kitchen, id, [], allergen, cell.finding)
    and if cell.leave_off.size == 0 {
      cell.finding.mark() == :absent or is_hopeless(kitchen, id, [allergen])
    } else {
      works(kitchen, id, cell.leave_off, [allergen])
        and has_nothing_needless(kitchen, id, cell.leave_off, [allergen])
    }
}
