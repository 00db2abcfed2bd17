// Rows that are pasted from a spreadsheet. Each is an ingredient's name, and then its marks.
import unicode
import ./allergens { Allergen, Label, Mark }
import ./findings
import ./kitchen { Id, Item, Kitchen, Tracked }

// A dish's cell can be copied to an ingredient, and then one that's partly unknown is unknown.
pub fn read_mark(text: Str) -> Mark? {
  if text == findings.open_question { :unknown } else { Mark.from_typed(text) }
}

// Two ingredients can only share a name in a backup that was edited by hand.
pub type Fault =
  | no_name
  | no_ingredient
  | shared_name
  | repeated
  | not_a_mark(Text)
  | too_many_marks

// `number` counts from 1 and includes blank rows, as the spreadsheet does.
pub data BadRow { number: Int, name: Text, fault: Fault }

pub fn BadRow.explain(self) -> Text {
  match @fault {
    :no_name => "Row {@number} has marks but no name."
    :no_ingredient => "Row {@number}: {@name} isn't an ingredient."
    :shared_name => "Row {@number}: more than one ingredient is named {@name}."
    :repeated => "Row {@number}: {@name} is there twice."
    :not_a_mark(word) => "Row {@number}: {@name} has “{word}”, but a mark must be contains, may contain, absent or unknown."
    :too_many_marks => "Row {@number}: {@name} has more marks than the grid has columns."
  }
}

spec fn has_text(row: [Text]) -> Bool { row.any(cell => not unicode.trim(cell).is_empty()) }

spec fn names(row: [Text], item: Item) -> Bool {
  item.kind == :ingredient
    and has_text(row)
    and unicode.name_key(row[0]) == unicode.name_key(item.name)
}

// The row's marks are in the columns from the left, and every other allergen has the mark it had.
spec fn is_filled_from(row: [Text], columns: [Allergen], before: Label, after: Label) -> Bool {
  1 <= row.size <= columns.size + 1
    and every at in 1..row.size { read_mark(row[at]) == after.mark(columns[at - 1]) }
    and every allergen: Allergen {
      columns[..row.size - 1].has(allergen) or after.mark(allergen) == before.mark(allergen)
    }
}

// Returns how many ingredients were given marks. It fails with the first row that's bad.
pub fn mark_by_name(edit kitchen: Kitchen, columns: Tracked, rows: [List<Text>]) -> Int {
  // A paste is taken whole, or changes nothing.
  claim if fails { identical(kitchen, old kitchen) }
  claim fails or every row in rows {
    not has_text(row) or any _, item in old kitchen.items { names(row, item) }
  }

  // An ingredient that's named gets its own row's marks, and no other row's.
  claim fails or every row in rows {
    every id, item in old kitchen.items {
      if names(row, item) {
        is_filled_from(row, columns, item.label, kitchen.items[id].label)
      }
    }
  }

  // Nothing changes unless a row names it, and nothing is renamed, added or removed.
  claim every id, item in old kitchen.items {
    rows.any(row => names(row, item)) or identical(kitchen.items[id], item)
  }

  claim every id: Id {
    kitchen.items.get(id)?.name == (old kitchen).items.get(id)?.name
  }

  keys = name_keys(kitchen)
  var next = copy kitchen, seen = Set<Id>()
  for at, row in rows {
    invariant every id: Id { next.items.get(id)?.name == kitchen.items.get(id)?.name }
    invariant every done in rows[..at] {
      not has_text(done) or any _, item in kitchen.items { names(done, item) }
    }

    invariant every done in rows[..at] {
      every id, item in kitchen.items {
        if names(done, item) {
          seen.has(id) and is_filled_from(done, columns, item.label, next.items[id].label)
        }
      }
    }

    invariant every id, item in kitchen.items {
      rows.any(it => names(it, item)) or identical(next.items[id], item)
    }

    if is_blank(row) { continue }
    {
      id = only_one_named(row[0], keys)
      prove every other, item in kitchen.items { names(row, item) == (other == id) }
      if not seen.add(id) { fail Fault.repeated }
      next.set_label(id, filled_from(row, columns, kitchen.items[id].label))
    } catch Fault(fault) {
      fail BadRow { number: at + 1, name: unicode.trim(row[0]), fault }
    }
  }

  kitchen = next
  rows.count(row => row.size > 1 and not is_blank(row))
}

fn is_blank(row: [Text]) -> Bool { row.all(cell => unicode.trim(cell).is_empty()) }

// These are worked out once, since a sheet may have a row for every ingredient.
fn name_keys(kitchen: Kitchen) -> Map<Id, Text> {
  claim every id: Id { result.has(id) == kitchen.is_a(id, :ingredient) }
  claim every id, key in result { key == unicode.name_key(kitchen.items[id].name) }

  Map.of(kitchen.all(:ingredient), id => (id, unicode.name_key(kitchen.items[id].name)))
}

fn only_one_named(name: Str, keys: Map<Id, Text>) -> Id {
  claim if succeeds {
    keys.has(result) and every id, key in keys { (key == unicode.name_key(name)) == (id == result) }
  }

  if unicode.trim(name).is_empty() { fail Fault.no_name }
  wanted = unicode.name_key(name)
  named = keys.keys().filter(id => keys[id] == wanted)
  if named.size > 1 { fail Fault.shared_name }
  named.first() else fail Fault.no_ingredient
}

fn filled_from(row: [Text], columns: Tracked, before: Label) -> Label {
  require row.size > 0
  claim if succeeds { is_filled_from(row, columns, before, result) }

  var label = copy before
  for at in 1..row.size {
    invariant is_filled_from(row[..at], columns, before, label)

    mark = read_mark(row[at]) else fail Fault.not_a_mark(unicode.trim(row[at]))
    allergen = columns.get(at - 1) else fail Fault.too_many_marks
    label.set(allergen, mark)
  }

  label
}
