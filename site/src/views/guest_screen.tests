import random
import test_tabs { css, open_tab }
import ../page { store_kitchen }
import ../rules/drawn { drawn_kitchen, varied }
import ../rules/model { best_orders, spread }

with test_tabs

test "a guest who avoids milk and sesame is told what to order, and what to leave off" {
  tab = open_tab("/")
  for step in ["A guest asks", "Milk", "Sesame"] { tab.click(step) }
  expect tab.texts(css("#as-served li")) == ["Basket of fries", "Berry sorbet", "Fish and chips"]
  expect tab.texts(css("#adjusted li")) == [
    "Beet salad Leave off Goat cheese",
    "Caesar salad Replace Caesar dressing with Vinaigrette, and leave off Croutons and Parmesan",
    "Cheeseburger Replace Brioche bun with Romaine, and leave off Cheddar",
    "Garlic shrimp Leave off Chili crisp",
    "Roast chicken Leave off Herb butter",
    "Tofu rice bowl Leave off Sesame seeds and Chili crisp",
  ]
  expect tab.texts(css("#ruled-out li")) == ["Chocolate pot Contains milk"]
  expect tab.texts(css(".answers .badge")) == ["3", "6", "1"]

  // A dish that's ruled out has a reason for each allergen that's in it.
  tab.click("Crustaceans")
  expect tab.texts(css("#ruled-out li"))[0]
    == "Cheeseburger Contains milk May contain crustaceans May contain sesame"
}

test "a reason leads to its path, and the guest's allergens are kept until the next guest" {
  tab = open_tab("/")
  for step in ["A guest asks", "Fish", "May contain fish"] { tab.click(step) }
  expect tab.texts(css("#paths li"))
    == ["May contain fish through Cod through Battered cod through Fryer through Fries"]

  tab.click("A guest asks")
  expect tab.count(css("#ruled-out li")) == 2
  tab.click("Next guest")
  expect tab.count(css(".answers")) == 0
}

test "a guest's allergen still counts after its column is taken away" {
  tab = open_tab("/")
  for step in ["Settings", "The UK and EU fourteen", "Done", "A guest asks", "Mustard", "Peanuts"] {
    tab.click(step)
  }

  tab.click("Undo")
  expect tab.texts(css("#as-served li")) == ["Berry sorbet", "Chocolate pot", "Roast chicken"]
}

test "the lists answer for all that the guest named, whichever columns there are by then" {
  set_time_limit(120s)
  tab = open_tab("/")
  tab.click("A guest asks")
  var dice = random.new(1)
  for seed in 0..10 {
    var kitchen = drawn_kitchen(u64(seed))
    kitchen.track(varied)
    store_kitchen(tab, kitchen)
    named = varied.filter(allergen => allergen == varied[seed % 3] or dice.below(2) == 0)
    for allergen in named { tab.click(allergen.title) }

    kitchen.track(varied.filter(_ => dice.below(2) == 0) + [:soy])
    store_kitchen(tab, kitchen)
    expect tab.texts(css(".allergens [aria-pressed=true]")) == named.map(it => Text(it.title))

    spreads = named.map(allergen => spread(kitchen, allergen))
    best =
      Map.of(kitchen.all(:dish), id => (kitchen.name_of(id), best_orders(kitchen, spreads, id)))
    expect tab.texts(css("#as-served b")) == best.keys().filter(name => best[name].has([]))
    expect tab.texts(css("#ruled-out b")) == best.keys().filter(name => best[name].is_empty())
    tab.click("Next guest")
  }
}

test "a trace doesn't hide an unknown from the guest" {
  tab = open_tab("/")
  page.type_mark(tab, "Potatoes", "Fish", "u")
  for step in ["A guest asks", "Fish"] { tab.click(step) }
  expect tab.texts(css("#ruled-out li"))[0]
    == "Basket of fries May contain fish, and partly unknown"
}
