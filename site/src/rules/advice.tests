import ./builders { cook, diner, stock, stock_with }
import ./suggestions { suggestion }

fn said(kitchen: Kitchen, dish: Id, avoided: [Allergen]) -> Text {
  advice_for(kitchen, dish, suggestion(kitchen, dish, avoided) else []).text()
}

test "swaps come first, and are followed by all that their stand-ins bring" {
  d = diner()
  expect said(d.kitchen, d.burger, [:milk]) == "leave off Cheddar."
  expect said(d.kitchen, d.burger, [:milk, :gluten])
    == "replace Bun with Lettuce, and leave off Cheddar."
  expect said(d.kitchen, d.burger, [:gluten])
    == "replace Bun with Almond bun. Almond bun contains tree nuts and may contain milk."
}

test "a warning has a stand-in's traces and unknowns, and only the tracked allergens" {
  var d = diner()
  d.kitchen.track([:milk, :eggs, :fish, :tree_nuts, :gluten, :soy])
  fryer = d.kitchen.add(:equipment, "Fryer")
  _ = cook(
    edit d.kitchen,
    :prep,
    "Fried cod",
    [stock_with(edit d.kitchen, "Cod", [:fish])],
    using: [fryer],
  )
  for allergen in [Allergen.fish, :tree_nuts, :soy, :lupin] {
    d.kitchen.set_mark(d.lettuce, allergen, :unknown)
  }

  fritter = cook(edit d.kitchen, :prep, "Fritter", [d.almond_bun, d.lettuce], using: [fryer])
  for id in [d.almond_bun, d.lettuce] { d.kitchen.remove_stand_in(d.burger, d.bun, id) }
  d.kitchen.add_stand_in(d.burger, d.bun, fritter)
  expect said(d.kitchen, d.burger, [:gluten])
    == "replace Bun with Fritter. Fritter contains tree nuts, may contain milk and fish and is unknown for fish and soy."
}

test "a swap in an inner dish says where, and a stand-in is only warned of once" {
  var d = diner()
  combo = cook(edit d.kitchen, :dish, "Combo", [d.burger, d.bun], garnishes: [
    stock_with(edit d.kitchen, "Crumbs", [:gluten]),
  ])
  d.kitchen.add_stand_in(combo, d.bun, d.almond_bun)
  expect said(d.kitchen, combo, [:gluten])
    == "replace Bun with Almond bun in Burger, replace Bun with Almond bun, and leave off Crumbs. Almond bun contains tree nuts and may contain milk."
}

test "a stand-in counts as a line, in deciding whether a name needs its kind" {
  var d = diner()
  bought = stock_with(edit d.kitchen, "Pesto", [:tree_nuts])
  made = cook(edit d.kitchen, :prep, "Pesto", [stock(edit d.kitchen, "Basil", :absent)])
  rice = stock(edit d.kitchen, "Rice", :absent)
  risotto = cook(edit d.kitchen, :dish, "Risotto", [rice, bought])
  d.kitchen.add_stand_in(risotto, bought, made)
  expect said(d.kitchen, risotto, [:tree_nuts]) == "replace Pesto (ingredient) with Pesto (prep)."

  d.kitchen.add_part(made, d.cheddar)
  expect said(d.kitchen, risotto, [:tree_nuts]).ends_with(". Pesto (prep) contains milk.")

  bowl = cook(edit d.kitchen, :dish, "Bowl", [rice], garnishes: [bought])
  d.kitchen.add_stand_in(bowl, rice, made)
  expect said(d.kitchen, bowl, [:tree_nuts]) == "leave off Pesto (ingredient)."

  d.kitchen.rename(d.beef, "burger")
  combo = cook(edit d.kitchen, :dish, "Combo", [d.burger])
  expect said(d.kitchen, combo, [:gluten, :tree_nuts])
    == "replace Bun with Lettuce in Burger (dish)."
}
