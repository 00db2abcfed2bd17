// The restaurant that a first visit shows. Its labels are made up.
import ./allergens { Allergen }
import ./kitchen { Id, Kind, Kitchen }

pub fn sample_kitchen() -> Kitchen {
  var kitchen = Kitchen()
  kitchen.name = "The Copper Pot"
  {
    stock_shelves(edit kitchen)
    make_preps(edit kitchen)
    write_menu(edit kitchen)
  } catch _ {
    panic("the sample kitchen keeps every rule")
  }

  kitchen.mark_as_sample(kitchen.all(:ingredient))
  kitchen
}

fn stock_shelves(edit k: Kitchen) {
  buy(edit k, "Anchovies", "Harbor Fish", [:fish])
  buy(edit k, "Cod", "Harbor Fish", [:fish])
  buy(edit k, "Shrimp", "Harbor Fish", [:crustaceans, :sulfites], may_contain: [:mollusks])
  for name in ["Butter", "Cheddar", "Cream", "Goat cheese", "Parmesan"] {
    buy(edit k, name, "Hillside Farm", [:milk])
  }

  buy(edit k, "Farm eggs", "Hillside Farm", [:eggs])
  for name in ["Beef", "Chicken"] { buy(edit k, name, "Hillside Farm", []) }
  buy(edit k, "Brioche bun", "Corner Bakery", [:gluten, :eggs], may_contain: [:sesame])
  buy(edit k, "Sourdough", "Corner Bakery", [:gluten], may_contain: [:sesame])
  for name in ["Beets", "Berries", "Garlic", "Lemon", "Potatoes", "Romaine"] {
    buy(edit k, name, "Valley Produce", [])
  }

  for name in ["Olive oil", "Rice", "Sugar", "Sunflower oil"] {
    buy(edit k, name, "Metro Wholesale", [])
  }

  buy(edit k, "Dark chocolate", "Metro Wholesale", [:soy], may_contain: [:milk, :tree_nuts])
  buy(edit k, "Dijon mustard", "Metro Wholesale", [:mustard, :sulfites])
  buy(edit k, "Flour", "Metro Wholesale", [:gluten])
  buy(edit k, "Walnuts", "Metro Wholesale", [:tree_nuts], may_contain: [:peanuts])
  buy(edit k, "Chili crisp", "Golden Lotus", [:soy], unknown: [:crustaceans, :peanuts, :sesame])
  buy(edit k, "Sesame seeds", "Golden Lotus", [:sesame])
  buy(edit k, "Tofu", "Golden Lotus", [:soy])
}

fn make_preps(edit k: Kitchen) {
  for name in ["Fryer", "Griddle"] { _ = k.add(:equipment, name) }
  cook(edit k, :prep, "Mayonnaise", ["Farm eggs", "Sunflower oil", "Dijon mustard"])
  cook(edit k, :prep, "Aioli", ["Mayonnaise", "Garlic"])
  cook(edit k, :prep, "Caesar dressing", ["Anchovies", "Mayonnaise", "Parmesan", "Lemon"])
  cook(edit k, :prep, "Vinaigrette", ["Olive oil", "Lemon", "Dijon mustard"])
  cook(edit k, :prep, "Croutons", ["Sourdough", "Olive oil"])
  cook(edit k, :prep, "Herb butter", ["Butter", "Garlic"])
  cook(edit k, :prep, "Batter", ["Flour", "Farm eggs"])
  cook(edit k, :prep, "Battered cod", ["Cod", "Batter", "Sunflower oil"], using: ["Fryer"])
  cook(edit k, :prep, "Fries", ["Potatoes", "Sunflower oil"], using: ["Fryer"])
  cook(edit k, :prep, "Beef patty", ["Beef"], using: ["Griddle"])
  cook(edit k, :prep, "Seared shrimp", ["Shrimp", "Garlic", "Olive oil"], using: ["Griddle"])
}

fn write_menu(edit k: Kitchen) {
  cook(edit k, :dish, "Caesar salad", ["Romaine", "Caesar dressing"], garnishes: [
    "Croutons", "Parmesan",
  ])
  cook(edit k, :dish, "Beet salad", ["Beets", "Vinaigrette"], garnishes: ["Goat cheese", "Walnuts"])
  cook(edit k, :dish, "Basket of fries", ["Fries"], garnishes: ["Aioli"])
  cook(edit k, :dish, "Fish and chips", ["Battered cod", "Fries"], garnishes: ["Aioli", "Lemon"])
  cook(edit k, :dish, "Cheeseburger", ["Brioche bun", "Beef patty"], garnishes: [
    "Cheddar", "Aioli",
  ])
  cook(edit k, :dish, "Garlic shrimp", ["Seared shrimp", "Rice"], garnishes: ["Chili crisp"])
  cook(edit k, :dish, "Tofu rice bowl", ["Tofu", "Rice"], garnishes: [
    "Sesame seeds", "Chili crisp",
  ])
  cook(edit k, :dish, "Roast chicken", ["Chicken", "Potatoes"], garnishes: ["Herb butter"])
  cook(edit k, :dish, "Chocolate pot", ["Dark chocolate", "Farm eggs", "Sugar"], garnishes: [
    "Cream",
  ])
  cook(edit k, :dish, "Berry sorbet", ["Berries", "Sugar", "Lemon"])

  k.add_stand_in(named(k, "Cheeseburger"), named(k, "Brioche bun"), named(k, "Romaine"))
  k.add_stand_in(named(k, "Caesar salad"), named(k, "Caesar dressing"), named(k, "Vinaigrette"))
}

// Every allergen that isn't named is absent.
fn buy(
  edit kitchen: Kitchen,
  name: Str,
  supplier: Str,
  contains: [Allergen],
  may_contain: [Allergen] = [],
  unknown: [Allergen] = [],
) {
  id = kitchen.add(:ingredient, name)
  kitchen.set_supplier(id, supplier)
  for allergen in Allergen.all { kitchen.set_mark(id, allergen, :absent) }
  for allergen in contains { kitchen.set_mark(id, allergen, :contains) }
  for allergen in may_contain { kitchen.set_mark(id, allergen, :may_contain) }
  for allergen in unknown { kitchen.set_mark(id, allergen, :unknown) }
}

fn cook(
  edit kitchen: Kitchen,
  kind: Kind,
  name: Str,
  parts: [Str],
  garnishes: [Str] = [],
  using: [Str] = [],
) {
  id = kitchen.add(kind, name)
  for part in parts { kitchen.add_part(id, named(kitchen, part)) }
  for garnish in garnishes {
    kitchen.add_part(id, named(kitchen, garnish))
    kitchen.set_garnish(id, named(kitchen, garnish), true)
  }

  for equipment in using { kitchen.set_equipment(id, named(kitchen, equipment), true) }
}

// No two of the sample's items share a name.
pub fn named(kitchen: Kitchen, name: Str) -> Id {
  kitchen.items.keys().first_where(id => kitchen.name_of(id) == name)
    else panic("the sample has no such item")
}
