import random
import test_tabs { css }
import unicode
import ../page { add_part, marks, open_recipe, open_with, saved, store_kitchen }
import ../rules/builders { cook, pesto_kitchen, stock, toast_kitchen }
import ../rules/kitchen { Kind, Kitchen }

// A search for one of these finds several, and the last two are spelled with combining accents.
const names = [
  "Pate", "Pâte", "Pâté", "Pâté en croûte", "Butter", "Almond butter", "Mais", "Maïs",
  "Pe\u{302}che", "Pe\u{301}che\u{301}",
]

test "whatever is named in full is the first choice" (seed: u64) {
  var dice = random.new(seed), kitchen = Kitchen(), stocked = List<Text>()
  recipe = kitchen.add(:dish, "Toast")
  for name in names {
    if dice.below(4) > 0 { stocked.push(name) }
  }

  dice.shuffle(edit stocked)
  ids = stocked.map(name => kitchen.add([Kind.ingredient, :prep, :dish][dice.below(3)], name))

  for at, name in stocked {
    for typed in [name, " {unicode.lower(name)} "] {
      expect choices(kitchen, recipe, typed).first() == Choice.existing(ids[at])
    }
  }
}

test "Enter starts a new Milk, and Oat milk takes its whole name or a click" with test_tabs {
  var kitchen = toast_kitchen()
  _ = stock(edit kitchen, "Oat milk", :absent)
  _ = cook(edit kitchen, :dish, "Custard", [])
  tab = open_with(kitchen)
  open_recipe(tab, "Custard")
  add_part(tab, "Milk")
  expect tab.texts(css("#parts .item-link.ingredient")) == ["Milk"]
  expect marks(tab, "#recipes", "Custard") == "U U"

  tab.click("Undo")
  add_part(tab, " oat MILK ")
  expect tab.texts(css("#parts .item-link")) == ["Oat milk"]
  expect marks(tab, "#recipes", "Custard") == "- -"

  tab.click("Undo")
  tab.type("Add to the recipe", "Milk")
  tab.click(css("[role=option]", showing: "Oat milk"))
  expect tab.texts(css("#parts .item-link")) == ["Oat milk"]
  expect tab.texts(css("#ingredients [data-name]")) == ["Bread", "Oat milk"]
}

// Some of these are inside others, and the dish that's being written is named Custard too.
const overlapping = ["Milk", "Oat milk", "Milk bread", "Pate", "Pâté", "Custard"]

test "Enter alone adds the one thing of that name, or a new ingredient, or nothing" with test_tabs {
  set_time_limit(120s)
  var dice = random.new(each(0..3))
  var base = Kitchen()
  custard = base.add(:dish, "Custard")
  tab = open_with(base)
  open_recipe(tab, "Custard")
  for name in overlapping {
    var kitchen = copy base, named = List<Id>()
    _ = kitchen.add(:equipment, name)
    for other in overlapping {
      for kind in [Kind.ingredient, :prep, :dish] {
        if dice.below(3) > 0 or kitchen.find(kind, other) is not none { continue }
        id = kitchen.add(kind, other)
        if other == name { named.push(id) }
      }
    }

    store_kitchen(tab, kitchen)
    typed = [Text(name), " {name.upper_ascii()} "][dice.below(2)]
    add_part(tab, typed)

    if named.is_empty() { named.push(kitchen.add(:ingredient, typed)) }
    if named is [only] { kitchen.add_part(custard, only) }
    expect saved(tab) == kitchen
  }
}

test "Enter waits for a choice between two things of one name" with test_tabs {
  var kitchen = pesto_kitchen().0
  _ = cook(edit kitchen, :dish, "Pasta", [])
  tab = open_with(kitchen)
  open_recipe(tab, "Pasta")
  add_part(tab, "Pesto")
  expect saved(tab) == kitchen
  expect tab.texts(css("[role=option]")) == ["Pesto ingredient", "Pesto prep"]
  expect tab.has_text(css("#inspector"), "Several things have that name.")

  for key in ["down", "down", "enter"] { tab.press(key) }
  expect marks(tab, "#recipes", "Pasta") == "C -"
}

test "a partial match is taken by the arrows, and not by the pointer or an earlier arrow"
    with test_tabs {
  var kitchen = toast_kitchen()
  _ = stock(edit kitchen, "Oat milk", :absent)
  tab = open_with(kitchen)
  open_recipe(tab, "Toast")
  tab.type("Add to the recipe", "Mil")
  way = each("arrows", "pointer", "more typing", "escape", "leaving")
  if way == "pointer" {
    tab.hover(css("[role=option]", showing: "Oat milk"))
  } else {
    tab.press("down")
  }

  if way == "escape" { tab.press("escape") }
  if way == "leaving" {
    for field in [css("#item-name"), "Add to the recipe"] { tab.click(field) }
  }

  if way == "more typing" { tab.press("k") }
  tab.press("enter")
  added = match way {
    "arrows" => "Oat milk"
    "more typing" => "Milk"
    else => "Mil"
  }

  expect tab.texts(css("#parts .item-link")) == ["Bread", added]
}

test "Enter goes by the name that a thing has now, after an unheard rename" with test_tabs {
  var kitchen = toast_kitchen()
  milk = stock(edit kitchen, "Milk", :absent)
  tab = open_with(kitchen)
  open_recipe(tab, "Toast")
  kitchen.rename(milk, "Oat milk")
  store_kitchen(tab, kitchen, is_heard: false)
  add_part(tab, "Milk")
  expect tab.texts(css("#parts .item-link")) == ["Bread", "Milk"]
}
