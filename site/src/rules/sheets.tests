import json
import ./builders { cook, stock }

// Commas stand for the tabs between cells.
fn paste(edit kitchen: Kitchen, lines: [Text]) -> Int {
  rows = lines.map(line => line.split(',').list().map(cell => Text(cell)))
  mark_by_name(edit kitchen, [:milk, :fish, :soy], rows)
}

fn letters(kitchen: Kitchen, id: Id) -> Text {
  marks = [Allergen.milk, :eggs, :fish, :soy].map(it => kitchen.items[id].label.mark(it))
  marks.map(mark => Text(mark.name[..1])).join("")
}

test "marks fill the columns from the left, a blank is unknown, and the rest are kept" {
  var kitchen = Kitchen()
  (beef, cod) = (stock(edit kitchen, "Beef", :absent), stock(edit kitchen, "Cod", :may_contain))
  expect paste(edit kitchen, ["Cod,,Contains", "Beef,m,c,"]) == 2
  expect letters(kitchen, beef) == "macu" and letters(kitchen, cod) == "umcm"
}

test "case, surrounding spaces and how an accent was typed don't matter, and the name is kept" {
  var kitchen = Kitchen()
  cream = stock(edit kitchen, "Crème", :absent)
  expect paste(edit kitchen, [each("CRÈME,c", " crème ,c", "\u{a0}Cre\u{300}me,c")]) == 1
  expect letters(kitchen, cream) == "caaa" and kitchen.name_of(cream) == "Crème"
}

test "blank rows and a name by itself mark nothing" {
  var kitchen = Kitchen()
  beef = stock(edit kitchen, "Beef", :absent)
  expect paste(edit kitchen, ["", " ,\u{a0},,,,,", "Beef"]) == 0
  expect letters(kitchen, beef) == "aaaa"
}

test "a dish with an ingredient's name doesn't get its marks" {
  var kitchen = Kitchen()
  dish = cook(edit kitchen, :dish, "Rice", [])
  rice = stock(edit kitchen, "Rice", :absent)
  expect paste(edit kitchen, ["Rice,c,May contain"]) == 1
  expect letters(kitchen, rice) == "cama" and letters(kitchen, dish) == "uuuu"
}

test "the first bad row is reported by its place in the sheet, and nothing changes" {
  var kitchen = Kitchen()
  for name in ["Beef", "Cod"] { _ = stock(edit kitchen, name, :absent) }
  _ = cook(edit kitchen, :prep, "Aioli", [])
  before = copy kitchen
  for (line, name, fault) in [
    (" ,c", "", Fault.no_name),
    (" Capers ,c", "Capers", :no_ingredient),
    ("Co,c", "Co", :no_ingredient),
    ("Aioli,c", "Aioli", :no_ingredient),
    ("beef", "beef", :repeated),
    ("Cod,c, yes", "Cod", :not_a_mark("yes")),
    ("Cod,c,c,c,c", "Cod", :too_many_marks),
    ("Cod,c,c,c,", "Cod", :too_many_marks),
  ] {
    _ = paste(edit kitchen, ["Beef,c", "", line, "Olives,no"]) catch BadRow(bad) {
      expect bad == BadRow { number: 3, name, fault } and kitchen == before
      continue
    }

    panic("the row {line} was taken")
  }
}

test "a name that two ingredients share isn't guessed at" {
  var kitchen = Kitchen()
  for name in ["Beef", "Cod"] { _ = stock(edit kitchen, name, :absent) }
  kitchen = json.decode<Kitchen>(json.encode(kitchen).replace("Cod", "BEEF"))
  expect paste(edit kitchen, ["BEEF,c"]) fails BadRow { fault: :shared_name, .. }
}
