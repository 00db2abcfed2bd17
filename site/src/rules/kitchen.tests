import ./drawn { drawn_kitchen }

test "names are trimmed, and no two of a kind are alike" {
  var kitchen = Kitchen()
  fries = kitchen.add(:prep, " Fries ")
  expect kitchen.name_of(fries) == "Fries"
  expect kitchen.add(:prep, "FRIES") fails Refusal.name_taken
  expect kitchen.add(:prep, "  ") fails Refusal.blank_name

  side = kitchen.add(:dish, "Fries")
  kitchen.rename(side, "fries")
  expect kitchen.name_of(side) == "fries"
}

test "a recipe can't include itself at any depth" {
  var kitchen = Kitchen()
  (mayo, aioli) = (kitchen.add(:prep, "Mayo"), kitchen.add(:prep, "Aioli"))
  burger = kitchen.add(:dish, "Burger")
  kitchen.add_part(aioli, mayo)
  kitchen.add_part(burger, aioli)
  expect kitchen.add_part(mayo, mayo) fails Refusal.includes_itself
  expect kitchen.add_part(mayo, burger) fails Refusal.includes_itself

  kitchen.add_part(burger, mayo)
  kitchen.add_part(burger, mayo)
  expect kitchen.items[burger].parts == [Part { id: aioli }, Part { id: mayo }]
}

test "nothing can be deleted while a recipe uses it" {
  var kitchen = Kitchen()
  (fries, potato) = (kitchen.add(:prep, "Fries"), kitchen.add(:ingredient, "Potato"))
  fryer = kitchen.add(:equipment, "Fryer")
  kitchen.add_part(fries, potato)
  kitchen.set_equipment(fries, fryer, true)
  expect kitchen.remove(potato) fails Refusal.in_use
  expect kitchen.remove(fryer) fails Refusal.in_use

  kitchen.remove(fries)
  kitchen.remove(potato)
  expect kitchen.items.keys() == [fryer]
}

test "a file whose recipe uses something missing can't be read" {
  var kitchen = Kitchen()
  kitchen.add_part(kitchen.add(:prep, "Fries"), kitchen.add(:ingredient, "Potato"))
  text = json.encode(kitchen)
  expect json.try_decode<Kitchen>(text) == kitchen
  expect json.try_decode<Kitchen>(text.replace(`"id":2`, `"id":7`)) is none
}

test "the tracked allergens keep their order, and there's always one" {
  var kitchen = Kitchen()
  kitchen.track([:soy, :milk, :soy])
  expect kitchen.tracked == [:milk, :soy]
  expect kitchen.track([]) fails Refusal.nothing_tracked
}

fn goes_into(kitchen: Kitchen, inner: Id, outer: Id) -> Bool {
  inner == outer or kitchen.items[outer].parts.any(part => goes_into(kitchen, inner, part.id))
}

test "a part is refused exactly when the recipe would include itself" (seed: u64) {
  kitchen = drawn_kitchen(seed)
  recipes = kitchen.all(:dish) + kitchen.all(:prep)
  for recipe in recipes {
    for part in recipes {
      var edited = copy kitchen
      if goes_into(kitchen, recipe, part) {
        expect edited.add_part(recipe, part) fails Refusal.includes_itself
      } else {
        expect edited.add_part(recipe, part) succeeds
      }

      expect not edited.has_recipe_in_itself()
    }
  }
}

test "an item keeps its first name, and is as it was once that's given back" {
  var kitchen = Kitchen()
  flour = kitchen.add(:ingredient, "Flour")
  before = copy kitchen
  for name in ["Bread flour", "Rye flour"] { kitchen.rename(flour, name) }
  expect kitchen.name_of(flour) == "Rye flour" and kitchen.items[flour].first_name() == "Flour"
  kitchen.rename(flour, "Flour")
  expect kitchen == before
}
