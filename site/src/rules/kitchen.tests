import ./builders { cook, diner }
import ./drawn { drawn_kitchen }

test "names are trimmed, and no two of a kind are alike" {
  var kitchen = Kitchen()
  fries = kitchen.add(:prep, " Fries ")
  expect kitchen.name_of(fries) == "Fries"
  expect kitchen.add(:prep, "FRIES") fails Refusal.name_taken
  expect kitchen.add(:prep, "  ") fails Refusal.blank_name

  side = kitchen.add(:dish, "Fries")
  kitchen.rename(side, "fries")
  expect kitchen.name_of(side) == "fries"
}

test "a recipe can't include itself at any depth" {
  var kitchen = Kitchen()
  (mayo, aioli) = (kitchen.add(:prep, "Mayo"), kitchen.add(:prep, "Aioli"))
  burger = kitchen.add(:dish, "Burger")
  kitchen.add_part(aioli, mayo)
  kitchen.add_part(burger, aioli)
  expect kitchen.add_part(mayo, mayo) fails Refusal.includes_itself
  expect kitchen.add_part(mayo, burger) fails Refusal.includes_itself

  kitchen.add_part(burger, mayo)
  kitchen.add_part(burger, mayo)
  expect kitchen.items[burger].parts == [Part { id: aioli }, Part { id: mayo }]
}

test "nothing can be deleted while a recipe uses it" {
  var kitchen = Kitchen()
  (fries, potato) = (kitchen.add(:prep, "Fries"), kitchen.add(:ingredient, "Potato"))
  fryer = kitchen.add(:equipment, "Fryer")
  kitchen.add_part(fries, potato)
  kitchen.set_equipment(fries, fryer, true)
  expect kitchen.remove(potato) fails Refusal.in_use
  expect kitchen.remove(fryer) fails Refusal.in_use

  kitchen.remove(fries)
  kitchen.remove(potato)
  expect kitchen.items.keys() == [fryer]
}

test "a file whose recipe uses something missing can't be read" {
  var kitchen = Kitchen()
  kitchen.add_part(kitchen.add(:prep, "Fries"), kitchen.add(:ingredient, "Potato"))
  text = json.encode(kitchen)
  expect json.try_decode<Kitchen>(text) == kitchen
  expect json.try_decode<Kitchen>(text.replace(`"id":2`, `"id":7`)) is none
}

test "the tracked allergens keep their order, and there's always one" {
  var kitchen = Kitchen()
  kitchen.track([:soy, :milk, :soy])
  expect kitchen.tracked == [:milk, :soy]
  expect kitchen.track([]) fails Refusal.nothing_tracked
}

fn goes_into(kitchen: Kitchen, inner: Id, outer: Id) -> Bool {
  inner == outer or kitchen.items[outer].parts.any(part => goes_into(kitchen, inner, part.id))
}

test "a part is refused exactly when the recipe would include itself" (seed: u64) {
  kitchen = drawn_kitchen(seed)
  recipes = kitchen.all(:dish) + kitchen.all(:prep)
  for recipe in recipes {
    for part in recipes {
      var edited = copy kitchen
      if goes_into(kitchen, recipe, part) {
        expect edited.add_part(recipe, part) fails Refusal.includes_itself
      } else {
        expect edited.add_part(recipe, part) succeeds
      }

      expect not edited.has_recipe_in_itself()
    }
  }
}

test "an item keeps its first name, and is as it was once that's given back" {
  var kitchen = Kitchen()
  flour = kitchen.add(:ingredient, "Flour")
  before = copy kitchen
  for name in ["Bread flour", "Rye flour"] { kitchen.rename(flour, name) }
  expect kitchen.name_of(flour) == "Rye flour" and kitchen.items[flour].first_name() == "Flour"
  kitchen.rename(flour, "Flour")
  expect kitchen == before
}

test "a stand-in that makes no sense is refused, and changes nothing" {
  var d = diner()
  combo = cook(edit d.kitchen, :dish, "Combo", [d.burger])
  slaw = cook(edit d.kitchen, :prep, "Slaw", [d.lettuce])
  griddle = d.kitchen.add(:equipment, "Griddle")
  before = copy d.kitchen
  expect d.kitchen.add_stand_in(d.burger, d.bun, d.bun) fails Refusal.own_stand_in
  expect d.kitchen.add_stand_in(d.burger, d.bun, d.lettuce) fails Refusal.repeated_stand_in
  expect d.kitchen.add_stand_in(d.burger, d.bun, d.burger) fails Refusal.includes_itself
  expect d.kitchen.add_stand_in(d.burger, d.bun, combo) fails Refusal.includes_itself
  expect d.kitchen.add_stand_in(d.burger, d.bun, griddle) fails Refusal.no_such_item
  expect d.kitchen.add_stand_in(d.burger, d.cheddar, slaw) fails Refusal.garnish_with_stand_ins
  expect d.kitchen.add_stand_in(slaw, d.lettuce, d.beef) fails Refusal.no_such_item
  expect d.kitchen.set_garnish(d.burger, d.bun, true) fails Refusal.garnish_with_stand_ins
  expect d.kitchen.remove(d.almond_bun) fails Refusal.is_a_stand_in
  expect d.kitchen == before
}

test "a stand-in can't be given the dish that it's served in" {
  var d = diner()
  wrap = cook(edit d.kitchen, :dish, "Wrap", [d.lettuce])
  d.kitchen.add_stand_in(d.burger, d.bun, wrap)
  expect d.kitchen.add_part(wrap, d.burger) fails Refusal.includes_itself
  expect d.kitchen.add_stand_in(wrap, d.lettuce, d.burger) fails Refusal.includes_itself
}

test "stand-ins keep their order, and go with their line" {
  var d = diner()
  d.kitchen.add_stand_in(d.burger, d.bun, d.beef)
  d.kitchen.remove_stand_in(d.burger, d.bun, d.almond_bun)
  expect d.kitchen.items[d.burger].parts[0].stand_ins == [d.lettuce, d.beef]

  d.kitchen.remove_part(d.burger, d.bun)
  expect d.kitchen.remove(d.lettuce) succeeds
  d.kitchen.add_part(d.burger, d.bun)
  expect d.kitchen.items[d.burger].parts.last() == Part { id: d.bun }
}

test "a file is refused if it has a stand-in that the page would refuse" {
  d = diner()
  text = json.encode(d.kitchen)
  expect from_saved(text) == d.kitchen

  listed = `"stand_ins":[` + "{d.almond_bun},"
  for other in [d.bun, d.lettuce, d.burger, 99] {
    expect from_saved(text.replace(listed, `"stand_ins":[` + "{other},")) is none
  }

  expect from_saved(text.replace(`"is_garnish":false`, `"is_garnish":true`)) is none
  expect from_saved(text.replace(`"kind":"dish"`, `"kind":"prep"`)) is none
}

test "only a dish can be off the menu, even in a file" {
  var d = diner()
  slaw = cook(edit d.kitchen, :prep, "Slaw", [d.lettuce])
  expect d.kitchen.set_on_menu(each(slaw, d.beef, 99), false) fails Refusal.no_such_item
  all_off = json.encode(d.kitchen).replace(`"is_off_menu":false`, `"is_off_menu":true`)
  opened = from_saved(all_off) else panic("it can be read")
  expect opened.items.keys().filter(id => opened.is_off_menu(id)) == [d.burger]
}
