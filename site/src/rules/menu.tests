import ./builders { cook, stock }
import ./drawn { drawn_with_namesakes, with_stand_ins }
import ./matrix
import ./model { name_in_note }

test "allergens that go with the same garnishes share a note, and the rest have their own" {
  var kitchen = Kitchen()
  (base, cheese, nuts) = (
    stock(edit kitchen, "Beets", :absent),
    stock(edit kitchen, "Feta", :absent),
    stock(edit kitchen, "Walnuts", :absent),
  )
  for allergen in [Allergen.milk, :eggs, :soy] { kitchen.set_mark(cheese, allergen, :contains) }
  kitchen.set_mark(nuts, :eggs, :unknown)
  kitchen.set_mark(nuts, :peanuts, :may_contain)
  kitchen.set_mark(nuts, :lupin, :contains)
  salad = cook(edit kitchen, :dish, "Salad", [base], garnishes: [cheese, nuts])

  // Lupin isn't tracked, so it has no note.
  expect dish_of(kitchen, matrix.row_for(kitchen, salad)).notes() == [
    "* To avoid milk and soy, leave off Feta.",
    "* To avoid eggs, leave off Feta and Walnuts.",
    "* To avoid peanuts, leave off Walnuts.",
  ]
}

test "a suggestion gives a name's kind just when the plate has a namesake of it" (seed: u64) {
  kitchen = each(drawn_with_namesakes(seed), with_stand_ins(drawn_with_namesakes(seed), seed))
  for row in matrix.rows_of(kitchen, :dish) {
    for entry in dish_of(kitchen, row).entries {
      tweaks = row.cell(entry.allergen).tweaks
      left_off = tweaks.filter(it => not it.is_swap())
      expect entry.advice().without
        == in_words(left_off.map(it => name_in_note(kitchen, row.id, it.line())))
      expect entry.advice().swaps.map(it => (it.line, it.stand_in))
        == tweaks
          .filter_map(it => it.as_swap())
          .map(
            it => (
              name_in_note(kitchen, row.id, it.line),
              name_in_note(kitchen, row.id, it.stand_in),
            )
          )
    }
  }
}
