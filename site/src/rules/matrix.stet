// The finished matrix, which the grid, the menu and the exports all read.
import ./allergens { Allergen }
import ./findings { Finding, findings, is_right }
import ./kitchen { Id, Kind, Kitchen, have_same_recipes }
import ./locality { have_same_plates, have_same_sources }
import ./garnishes { omissions_of }
import ./orders { is_free_of }
import ./stand_ins { SwappableLine, swappable_lines }
import ./suggestions { is_good_order, is_hopeless, stripped_bare, suggested, suggestion }
import ./tweaks { Tweak }

part proofs/matrix

// `tweaks` is empty if there's no suggestion.
pub data Cell { finding: Finding, tweaks: List<Tweak> }

pub data Row { key id: Id, name: Text, cells: List<Cell> } where cells.size == Allergen.all.size

pub fn Row.cell(self, allergen: Allergen) -> read Cell { @cells[Int(allergen)] }

pub fn row_for(kitchen: Kitchen, id: Id) -> Row {
  claim result.id == id and result.name == kitchen.name_of(id)
  claim every allergen: Allergen { is_sound(kitchen, id, allergen, result.cell(allergen)) }
  claim omissions_of(kitchen, id) returns _ and swappable_lines(kitchen, id) returns _
  claim if omissions_of(kitchen, id) returns omissions
      and swappable_lines(kitchen, id) returns lines {
    every allergen: Allergen {
      result.cell(allergen).tweaks == noted(kitchen, id, omissions, lines, allergen)
    }
  }

  served = findings(kitchen, id, Allergen.all)
  (omissions, lines) = (omissions_of(kitchen, id), swappable_lines(kitchen, id))
  stripped = stripped_bare(omissions, lines)
  bare = findings(kitchen, id, Allergen.all, stripped)

  var cells = List<Cell>()
  for at, allergen in Allergen.all {
    invariant cells.size == at
    invariant every i in 0..at { is_sound(kitchen, id, Allergen.all[i], cells[i]) }
    invariant every i in 0..at {
      cells[i].tweaks == noted(kitchen, id, omissions, lines, Allergen.all[i])
    }

    // Looking for a suggestion takes several searches, so it's skipped where there can't be one.
    is_worth_trying = served[at].mark() != :absent and bare[at].mark() == :absent
    tweaks = if is_worth_trying { suggestion(kitchen, id, [allergen]) else [] } else { [] }
    cell = Cell { finding: served[at], tweaks }

    // A suggestion is only skipped for a dish that needs none, or that none would help.
    prove (served[at].mark() == :absent) == is_free_of(kitchen, id, [], [allergen])
    prove (bare[at].mark() == :absent) == is_free_of(kitchen, id, stripped, [allergen])
    proof if bare[at].mark() != :absent {
      suggestions.can_be_skipped(kitchen, id, omissions, lines, [allergen])
    }

    prove is_sound(kitchen, id, allergen, cell)
    cells.push(cell)
  }

  Row { id, name: kitchen.name_of(id), cells }
}

pub fn rows_of(kitchen: Kitchen, kind: Kind) -> List<Row> {
  claim every id: Id { result.any(row => row.id == id) == kitchen.is_a(id, kind) }
  claim every id: Id { result.count(row => row.id == id) <= 1 }
  claim every row in result { row.name == kitchen.items[row.id].name }
  claim every row in result {
    every allergen: Allergen { is_sound(kitchen, row.id, allergen, row.cell(allergen)) }
  }

  kitchen.all(kind).map(id => row_for(kitchen, id))
}

spec fn noted(
  kitchen: Kitchen,
  id: Id,
  omissions: [Tweak],
  lines: [SwappableLine],
  allergen: Allergen,
) -> [Tweak] {
  if is_free_of(kitchen, id, [], [allergen]) {
    []
  } else {
    suggested(kitchen, id, omissions, lines, [allergen])
  }
}

pub spec fn is_sound(kitchen: Kitchen, id: Id, allergen: Allergen, cell: Cell) -> Bool {
  is_right(kitchen, id, [], allergen, cell.finding)
    and if cell.tweaks.size == 0 {
      cell.finding.mark() == :absent or is_hopeless(kitchen, id, [allergen])
    } else {
      is_good_order(kitchen, id, cell.tweaks, [allergen])
    }
}
