// Short ways to set up a kitchen in a test.
import ./allergens { Allergen, Mark }
import ./kitchen { Id, Kind, Kitchen }

// Adds an ingredient whose label gives every allergen the same mark.
pub fn stock(edit kitchen: Kitchen, name: Str, mark: Mark) -> Id {
  id = kitchen.add(:ingredient, name)
  for allergen in Allergen.all { kitchen.set_mark(id, allergen, mark) }
  id
}

pub fn cook(
  edit kitchen: Kitchen,
  kind: Kind,
  name: Str,
  parts: [Id],
  garnishes: [Id] = [],
  using: [Id] = [],
) -> Id {
  id = kitchen.add(kind, name)
  for part in parts { kitchen.add_part(id, part) }
  for garnish in garnishes {
    kitchen.add_part(id, garnish)
    kitchen.set_garnish(id, garnish, true)
  }

  for equipment in using { kitchen.set_equipment(id, equipment, true) }
  id
}

// Tracks milk and sesame. Its bread is absent for both, and is all that's in its one dish.
pub fn toast_kitchen() -> Kitchen {
  var kitchen = Kitchen()
  kitchen.track([:milk, :sesame])
  bread = stock(edit kitchen, "Bread", :absent)
  kitchen.set_supplier(bread, "Corner Bakery")
  _ = cook(edit kitchen, :dish, "Toast", [bread])
  kitchen
}

// That kitchen with a bought Pesto, which has sesame, and one that's made of Parmesan, which has
// milk.
pub fn pesto_kitchen() -> (Kitchen, Id, Id) {
  var kitchen = toast_kitchen()
  (bought, parmesan) =
    (stock(edit kitchen, "Pesto", :absent), stock(edit kitchen, "Parmesan", :absent))
  kitchen.set_mark(bought, :sesame, :contains)
  kitchen.set_mark(parmesan, :milk, :contains)
  made = cook(edit kitchen, :prep, "Pesto", [parmesan])
  (kitchen, bought, made)
}

// Adds an ingredient that's absent for every allergen but these.
pub fn stock_with(edit kitchen: Kitchen, name: Str, contains: [Allergen]) -> Id {
  id = stock(edit kitchen, name, :absent)
  for allergen in contains { kitchen.set_mark(id, allergen, :contains) }
  id
}

pub data Diner {
  kitchen: Kitchen,
  burger: Id,
  bun: Id,
  beef: Id,
  cheddar: Id,
  almond_bun: Id,
  lettuce: Id,
}

// Tracks milk, tree nuts and wheat. Its Burger is Bun and Beef, with the garnish Cheddar. Almond
// bun and then Lettuce stand in for the Bun.
pub fn diner() -> Diner {
  var kitchen = Kitchen()
  kitchen.track([:milk, :tree_nuts, :gluten])
  bun = stock_with(edit kitchen, "Bun", [:gluten])
  beef = stock_with(edit kitchen, "Beef", [])
  cheddar = stock_with(edit kitchen, "Cheddar", [:milk])
  almond_bun = stock_with(edit kitchen, "Almond bun", [:tree_nuts])
  kitchen.set_mark(almond_bun, :milk, :may_contain)
  lettuce = stock_with(edit kitchen, "Lettuce", [])
  burger = cook(edit kitchen, :dish, "Burger", [bun, beef], garnishes: [cheddar])
  for stand_in in [almond_bun, lettuce] { kitchen.add_stand_in(burger, bun, stand_in) }
  Diner { kitchen, burger, bun, beef, cheddar, almond_bun, lettuce }
}

// Tracks only milk. Its Soup is Salt, which is absent, and the prep Stock, which has no lines.
pub fn soup_kitchen() -> Kitchen {
  var kitchen = Kitchen()
  kitchen.track([:milk])
  parts = [stock(edit kitchen, "Salt", :absent), kitchen.add(:prep, "Stock")]
  _ = cook(edit kitchen, :dish, "Soup", parts)
  kitchen
}
