import ./builders { cook, diner, stock }

fn fish_in(kitchen: Kitchen, id: Id) -> Text { findings(kitchen, id, [:fish])[0].title() }

test "a mark comes up through 300 nested recipes" {
  mark = each(Mark.all)
  var kitchen = Kitchen()
  var inner = stock(edit kitchen, "Anchovies", mark)
  for depth in 0..300 { inner = cook(edit kitchen, :prep, "Sauce {depth}", [inner]) }

  salad = cook(edit kitchen, :dish, "Salad", [stock(edit kitchen, "Romaine", :absent), inner])
  expect fish_in(kitchen, salad) == mark.title
}

test "equipment passes on traces and unknowns, even from one piece to the next" {
  (mark, expected) = each(
    (Mark.contains, "May contain"),
    (Mark.may_contain, "May contain"),
    (Mark.unknown, "Unknown"),
    (Mark.absent, "Absent"),
  )
  var kitchen = Kitchen()
  (cod, potato) = (stock(edit kitchen, "Cod", mark), stock(edit kitchen, "Potato", :absent))
  (fryer, griddle) = (kitchen.add(:equipment, "Fryer"), kitchen.add(:equipment, "Griddle"))
  fried_cod = cook(edit kitchen, :dish, "Fried cod", [cod], using: [fryer])
  fries = cook(edit kitchen, :prep, "Fries", [potato], using: [fryer])
  _ = cook(edit kitchen, :dish, "Hash", [fries], using: [griddle])
  rosti = cook(edit kitchen, :dish, "Rosti", [potato], using: [griddle])

  expect fish_in(kitchen, fried_cod) == mark.title
  expect [fryer, fries, griddle, rosti].all(id => fish_in(kitchen, id) == expected)
}

test "a trace and an unknown don't hide each other" {
  var kitchen = Kitchen()
  stock_cube = stock(edit kitchen, "Stock cube", :may_contain)
  soup = cook(edit kitchen, :dish, "Soup", [stock_cube, kitchen.add(:ingredient, "Paste")])
  expect fish_in(kitchen, soup) == "May contain, and partly unknown"

  kitchen.set_mark(stock_cube, :fish, :contains)
  expect fish_in(kitchen, soup) == "Contains"
}

test "a recipe with no parts is unknown, and so is a dish that uses it" {
  var kitchen = Kitchen()
  gravy = kitchen.add(:prep, "Gravy")
  pie = cook(edit kitchen, :dish, "Pie", [stock(edit kitchen, "Beef", :absent), gravy])
  expect fish_in(kitchen, gravy) == "Unknown" and fish_in(kitchen, pie) == "Unknown"
}

test "a stand-in touches the equipment of every dish that it can be served in, and no other" {
  var d = diner()
  grill = d.kitchen.add(:equipment, "Grill")
  (use, expected) = each(
    ("nowhere", "Absent"),
    ("the dish", "May contain"),
    ("an outer dish", "May contain"),
    ("a prep", "Absent"),
    ("a dish around a prep", "Absent"),
    ("a dish that it stands in", "Absent"),
  )
  filling = cook(edit d.kitchen, :prep, "Filling", [d.burger])
  steak = cook(edit d.kitchen, :dish, "Steak", [d.beef], using: [grill])
  match use {
    "the dish" => d.kitchen.set_equipment(d.burger, grill, true)
    "an outer dish" => _ = cook(edit d.kitchen, :dish, "Combo", [d.burger], using: [grill])
    "a prep" => d.kitchen.set_equipment(filling, grill, true)
    "a dish around a prep" => _ = cook(edit d.kitchen, :dish, "Pie", [filling], using: [grill])
    "a dish that it stands in" => d.kitchen.add_stand_in(steak, d.beef, d.burger)
    else => {}
  }

  expect findings(d.kitchen, steak, [:tree_nuts])[0].title() == expected
  expect findings(d.kitchen, d.burger, [:tree_nuts])[0].title()
    == if use == "the dish" { "May contain" } else { "Absent" }
}
