import ./builders { cook, stock }

// A kitchen in which only the cheese and the butter have allergens.
data Bistro { kitchen: Kitchen, leaves: Id, herbs: Id, cheese: Id, butter: Id, grill: Id }

fn bistro() -> Bistro {
  var kitchen = Kitchen()
  (leaves, herbs) = (stock(edit kitchen, "Leaves", :absent), stock(edit kitchen, "Herbs", :absent))
  cheese = stock(edit kitchen, "Cheese", :contains)
  butter = stock(edit kitchen, "Butter", :contains)
  grill = kitchen.add(:equipment, "Grill")
  Bistro { kitchen, leaves, herbs, cheese, butter, grill }
}

fn left_off(kitchen: Kitchen, dish: Id, avoided: [Allergen]) -> List<Id>? {
  omission(kitchen, dish, avoided).map(tweaks => tweaks.map(tweak => tweak.line()))
}

test "every garnish with the allergen is left off, and no other" {
  var b = bistro()
  salad = cook(edit b.kitchen, :dish, "Salad", [b.leaves], garnishes: [b.cheese, b.herbs, b.butter])
  expect left_off(b.kitchen, salad, [:milk]) == some([b.cheese, b.butter])
}

test "a garnish isn't enough if the dressing has the allergen too" {
  var b = bistro()
  dressing = cook(edit b.kitchen, :prep, "Dressing", [b.cheese])
  salad = cook(edit b.kitchen, :dish, "Salad", [b.leaves, dressing], garnishes: [b.cheese])
  expect left_off(b.kitchen, salad, [:milk]) is none
}

test "a garnish isn't enough if something else is unknown" {
  var b = bistro()
  salad = cook(edit b.kitchen, :dish, "Salad", [b.leaves], garnishes: [b.cheese])
  b.kitchen.set_mark(b.leaves, :milk, :unknown)
  expect left_off(b.kitchen, salad, [:milk]) is none
  expect left_off(b.kitchen, salad, [:eggs]) == some([b.cheese])
  expect left_off(b.kitchen, salad, [:eggs, :milk]) is none
}

test "a garnish isn't enough if the equipment carries the allergen" {
  var b = bistro()
  charred = cook(edit b.kitchen, :prep, "Charred leaves", [b.leaves], using: [b.grill])
  salad = cook(edit b.kitchen, :dish, "Salad", [charred], garnishes: [b.cheese])
  expect left_off(b.kitchen, salad, [:milk]) == some([b.cheese])

  _ = cook(edit b.kitchen, :dish, "Toast", [b.butter], using: [b.grill])
  expect left_off(b.kitchen, salad, [:milk]) is none
}

test "earlier orders of the same dish leave their garnish on its equipment" {
  var b = bistro()
  melt = cook(edit b.kitchen, :dish, "Melt", [b.leaves], garnishes: [b.cheese], using: [b.grill])
  expect left_off(b.kitchen, melt, [:milk]) is none
}

test "a side dish loses its garnish, unless it's been made into a batch" {
  var b = bistro()
  side = cook(edit b.kitchen, :dish, "Side salad", [b.leaves], garnishes: [b.cheese])
  steak = cook(edit b.kitchen, :dish, "Steak", [b.herbs], garnishes: [side])
  expect left_off(b.kitchen, steak, [:milk]) == some([b.cheese])

  filling = cook(edit b.kitchen, :prep, "Filling", [side])
  wrap = cook(edit b.kitchen, :dish, "Wrap", [filling], garnishes: [b.cheese])
  expect left_off(b.kitchen, wrap, [:milk]) is none
}

test "an empty plate isn't suggested" {
  var b = bistro()
  board = cook(edit b.kitchen, :dish, "Cheese board", [], garnishes: [b.cheese])
  expect left_off(b.kitchen, board, [:milk]) is none
}

test "a plate isn't suggested if all that's left on it is an empty dish" {
  var b = bistro()
  board = cook(edit b.kitchen, :dish, "Cheese board", [], garnishes: [b.cheese])
  platter = cook(edit b.kitchen, :dish, "Platter", [board])
  course = cook(edit b.kitchen, :dish, "Cheese course", [], garnishes: [board])
  expect left_off(b.kitchen, platter, [:milk]) is none
  expect left_off(b.kitchen, course, [:milk]) is none

  b.kitchen.add_part(platter, b.herbs)
  expect left_off(b.kitchen, platter, [:milk]) == some([b.cheese])
}

test "a dish that's all garnish is suggested if some of it can stay" {
  var b = bistro()
  board = cook(edit b.kitchen, :dish, "Board", [], garnishes: [b.cheese, b.herbs])
  platter = cook(edit b.kitchen, :dish, "Platter", [board])
  expect left_off(b.kitchen, each(board, platter), [:milk]) == some([b.cheese])
}

test "a side dish isn't dropped because another side has the same garnish" {
  var b = bistro()
  toast = cook(edit b.kitchen, :dish, "Toast", [b.butter], garnishes: [b.cheese])
  salad = cook(edit b.kitchen, :dish, "Salad", [b.leaves], garnishes: [b.cheese])
  sides = cook(edit b.kitchen, :dish, "Sides", [], garnishes: [salad])
  lunch = cook(edit b.kitchen, :dish, "Lunch", [], garnishes: [toast, sides])
  expect left_off(b.kitchen, lunch, [:milk]) == some([toast, b.cheese])
}
