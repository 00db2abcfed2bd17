import ./builders { cook, stock }
import ./matrix

test "allergens that go with the same garnishes share a note, and the rest have their own" {
  var kitchen = Kitchen()
  (base, cheese, nuts) = (
    stock(edit kitchen, "Beets", :absent),
    stock(edit kitchen, "Feta", :absent),
    stock(edit kitchen, "Walnuts", :absent),
  )
  for allergen in [Allergen.milk, :eggs, :soy] { kitchen.set_mark(cheese, allergen, :contains) }
  kitchen.set_mark(nuts, :eggs, :unknown)
  kitchen.set_mark(nuts, :peanuts, :may_contain)
  kitchen.set_mark(nuts, :lupin, :contains)
  salad = cook(edit kitchen, :dish, "Salad", [base], garnishes: [cheese, nuts])

  // Lupin isn't tracked, so it has no note.
  expect dish_of(kitchen, matrix.row_for(kitchen, salad)).notes() == [
    "* To avoid milk and soy, leave off Feta.",
    "* To avoid eggs, leave off Feta and Walnuts.",
    "* To avoid peanuts, leave off Walnuts.",
  ]
}
