import test_tabs { css, open_tab, role, wait }
import ./page { cell, click_cell, marks, open_on, row, store_kitchen }
import ./rules/allergens { Mark }
import ./rules/builders { cook, stock }
import ./rules/kitchen { Kitchen }

with test_tabs

// The columns are milk, eggs, fish, crustaceans, tree nuts, peanuts, wheat, soy and sesame.
test "the sample's dishes have the marks that were worked out by hand" {
  tab = open_tab("/")
  expected = [
    ("Basket of fries", "- C M - - - M - -"),
    ("Beet salad", "C* - - - C* M* - - -"),
    ("Berry sorbet", "- - - - - - - - -"),
    ("Caesar salad", "C~ C~ C~ - - - C* - M*"),
    ("Cheeseburger", "C* C~ - M - - C~ - M~"),
    ("Chocolate pot", "C C - - M - - C -"),
    ("Fish and chips", "- C C - - - C - -"),
    ("Garlic shrimp", "- - - C - U* - C* U*"),
    ("Roast chicken", "C* - - - - - - - -"),
    ("Tofu rice bowl", "- - - U* - U* - C C*"),
  ]
  expect tab.texts(css("#recipes [data-name]")) == expected.map(((name, _)) => Text(name))
  for (name, row) in expected { expect marks(tab, "#recipes", name) == row }
}

test "the README's example runs as shown" {
  tab = open_on(1400, 900)
  expect tab.texts(cell(tab, "#recipes", "Cheeseburger", "Soy")) == ["Absent"]
  tab.type("Find an ingredient", "Dijon")
  click_cell(tab, "#ingredients", "Dijon mustard", "Soy")
  for key in ["m", "enter"] { tab.press(key) }

  click_cell(tab, "#recipes", "Cheeseburger", "Soy")
  expect tab.texts(css("#advice strong, #paths li"))
    == ["Leave off Aioli", "May contain soy through Dijon mustard through Mayonnaise through Aioli"]

  tab.click("Online menu")
  expect tab.texts(cell(tab, "#menu", "Cheeseburger", "Soy")) == ["May contain*"]
  expect tab.texts(css("{row("#menu", "Cheeseburger")} small"))
    .has("* To avoid soy, leave off Aioli.")
}

test "preps and equipment have rows too" {
  tab = open_tab("/")
  tab.click("Sauces and preps")
  expect marks(tab, "#recipes", "Fries") == "- M M - - - M - -"
  tab.click("Shared equipment")
  expect marks(tab, "#recipes", "Griddle") == "- - - M - - - - -"
}

test "each of the first visit's examples shows what it promises" {
  tab = open_tab("/")
  tab.click("Why might the fries contain fish?")
  expect tab.texts(css("#paths .crossing")) == ["through Fryer"]
  tab.click("Can the beet salad be made without milk?")
  expect tab.texts(css("#advice strong")) == ["Leave off Goat cheese"]
  tab.click("Would no aioli make the fries free of eggs?")
  expect tab.texts(css("#advice strong")) == ["Leaving off Aioli isn't enough"]
  tab.click("Why is the tofu bowl unknown for peanuts?")
  expect tab.texts(css("#paths li")) == ["Unknown for peanuts through Chili crisp"]
}

// How sure a text is of an allergen that isn't absent, in the letters of `marks`.
fn sureness(text: Str) -> Text {
  words = text.lower_ascii()
  if words.contains("contains") { return "C" }
  if not words.contains("may contain") {
    return if words.contains("unknown") { "U" } else { "" }
  }

  if words.contains("unknown") { "M?" } else { "M" }
}

test "every screen is as sure of an allergen as the labels are" {
  set_time_limit(120s)
  tab = open_tab("/")
  for step in ["A guest asks", "Milk"] { tab.click(step) }
  for (first, second, expected) in [
    (Mark.contains, Mark.unknown, "C"),
    (:may_contain, :absent, "M"),
    (:may_contain, :unknown, "M?"),
    (:absent, :unknown, "U"),
  ] {
    var kitchen = Kitchen()
    kitchen.track([:milk])
    parts = [stock(edit kitchen, "Rice", first), stock(edit kitchen, "Stock", second)]
    garnish = stock(edit kitchen, "Herbs", if first == :absent { second } else { first })
    _ = cook(edit kitchen, :dish, "Bowl", parts, garnishes: [garnish])
    store_kitchen(tab, kitchen)

    tab.click("Online menu")
    expect marks(tab, "#menu", "Bowl") == expected
    tab.click("A guest asks")
    expect tab.texts(css(".reasons button")).map(text => sureness(text)) == [expected]
    tab.click(css(".reasons button"))
    expect marks(tab, "#recipes", "Bowl") == expected
    expect sureness(tab.texts(css("#verdict"))[0]) == expected

    // Only the surest path is given as the reason that an omission isn't enough.
    expect tab.has_text(css("#advice p"), "unknown") == (expected == "U")
  }
}

test "every screen fits a phone, where a selection opens over the grid" {
  tab = open_tab("/")
  tab.resize(390, 800)
  expect not tab.overflows_horizontally(css("#recipes"))
  expect tab.bounding_box(css("#inspector")).y > 800.0

  click_cell(tab, "#recipes", "Basket of fries", "Fish")
  wait(1s)
  expect tab.bounding_box(css("#verdict")).y < 700.0
  for screen in ["Online menu", "Supplier change", "A guest asks", "Matrix"] {
    tab.click(screen)
    expect not tab.overflows_horizontally(css("html"))
      and not tab.overflows_horizontally(css(".panel"))
  }
}

test "random use doesn't break the page" {
  set_time_limit(180s)
  tab = open_tab("/")
  tab.click(each("Recipe", "Supplier change"))
  tab.run_random_steps(60)
}

test "wherever wheat is marked, the cook is told which grains that covers" {
  is_tracked = each(true, false)
  hint = "covers wheat, barley, rye and oats."
  tab = open_tab("/")
  if not is_tracked {
    for step in ["Settings", role(:checkbox, "Wheat/gluten"), "Done"] { tab.click(step) }
  }

  click_cell(tab, "#ingredients", "Beef", "Milk")
  expect tab.has_text(css("section[aria-label=Ingredients]"), hint) == is_tracked
  expect tab.has_text(css("#inspector"), hint) == is_tracked
  tab.click("Switching supplier? See which dishes change")
  expect tab.has_text(css(".new-label"), hint) == is_tracked
}
