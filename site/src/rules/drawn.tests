// Kitchens that are drawn at random, for the tests that compare the rules with model.tests.
import random
import ./allergens { Allergen, Label, Mark }
import ./builders { cook }
import ./kitchen { Id, Kind, Kitchen }

// The first column, the last and one between. Every label has the others absent.
pub const varied: List<Allergen> = [:milk, :fish, :lupin]

// Most marks are absent, or else nearly every dish would be ruled out.
pub fn drawn_label(edit rng: random.Rng) -> Label {
  var label = Label {}
  for allergen in Allergen.all {
    label.set(allergen, if varied.has(allergen) { drawn_mark(rng.below(16)) } else { :absent })
  }

  label
}

table drawn_mark(roll: Int) -> Mark {
  0..=2 => :contains
  3     => :may_contain
  4     => :unknown
  else  => :absent
}

// These are out of order, and need escaping in HTML or quoting in CSV.
const dish_names = ["Soup", "<b>Pie</b> & mash", "Crème brûlée", "=Toast, hot", "\"Big\" salad"]

pub fn drawn_kitchen(seed: u64) -> Kitchen {
  var rng = random.new(seed), kitchen = Kitchen(), foods = List<Id>()
  kitchen.track(varied.filter(_ => rng.below(4) > 0) + [:soy])
  equipment = [kitchen.add(:equipment, "Fryer"), kitchen.add(:equipment, "Grill")]
  for name in ["Oil", "Brie <aged>", "Nuts, mixed", "Cod"] {
    id = kitchen.add(:ingredient, name)
    kitchen.set_label(id, drawn_label(edit rng))
    foods.push(id)
  }

  // A recipe may use any that was made before it, so a dish can be in a dish or in a prep.
  var recipes =
    [(Kind.prep, "Sauce"), (Kind.prep, "Batter")] + dish_names.map(it => (Kind.dish, it))
  rng.shuffle(edit recipes)
  for (kind, name) in recipes {
    var parts = List<Id>(), garnishes = List<Id>()
    count = if rng.below(12) == 0 { 0 } else { 1 + rng.below(3) }
    for _ in 0..count {
      id = foods[rng.below(foods.size)]
      if kind == :dish and rng.below(3) > 0 { garnishes.push(id) } else { parts.push(id) }
    }

    using = equipment.filter(_ => rng.below(8) == 0)
    foods.push(cook(edit kitchen, kind, name, parts, garnishes, using))
  }

  kitchen
}

// A drawn kitchen in which some ingredients, preps and dishes share a name, in one case or another.
pub fn drawn_with_namesakes(seed: u64) -> Kitchen {
  var kitchen = drawn_kitchen(seed), rng = random.new(seed)
  for kind in [Kind.ingredient, :prep, :dish] {
    var ids = kitchen.all(kind)
    rng.shuffle(edit ids)
    kitchen.rename(ids[0], if rng.below(3) == 0 { "pesto" } else { "Pesto" })
    kitchen.rename(ids[1], "Slaw")
  }

  kitchen
}

// A drawn kitchen in which most of the dishes' lines that aren't garnishes have stand-ins.
pub fn with_stand_ins(take kitchen: Kitchen, seed: u64) -> Kitchen {
  var rng = random.new(seed)
  for name in ["Tofu", "Rice"] {
    id = kitchen.add(:ingredient, name)
    kitchen.set_label(id, drawn_label(edit rng))
  }

  ingredients = kitchen.all(:ingredient)
  foods = ingredients + ingredients + kitchen.all(:prep) + kitchen.all(:dish)
  for dish in kitchen.all(:dish) {
    for part in copy kitchen.items[dish].parts {
      if rng.below(4) == 0 { kitchen.set_garnish(dish, part.id, false) }
      for _ in 0..rng.below(4) {
        kitchen.add_stand_in(dish, part.id, foods[rng.below(foods.size)]) catch _ { continue }
      }
    }
  }

  kitchen
}

pub fn drawn_with_stand_ins(seed: u64) -> Kitchen { with_stand_ins(drawn_kitchen(seed), seed) }

// A drawn kitchen with stand-ins, in which about a third of the dishes are off the menu.
pub fn drawn_out_of_season(seed: u64) -> Kitchen {
  var kitchen = drawn_with_stand_ins(seed), rng = random.new(seed)
  for dish in kitchen.all(:dish) { kitchen.set_on_menu(dish, rng.below(3) > 0) }
  kitchen
}

// Tests take each of these, so a kitchen with no stand-ins is tried as often as ever.
pub fn all_kitchens(seed: u64) -> List<Kitchen> {
  [drawn_kitchen(seed), drawn_with_stand_ins(seed), drawn_out_of_season(seed)]
}
