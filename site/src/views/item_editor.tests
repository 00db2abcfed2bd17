import test_tabs { css, open_tab }
import ../page { add_item, add_part, click_cell, marks }

with test_tabs

test "a new dish is unknown until it has parts, and follows each change to them" {
  tab = open_tab("/")
  add_item(tab, "dish", "Baked potato")
  expect tab.is_focused("Add to the recipe")
  expect marks(tab, "#recipes", "Baked potato") == "U U U U U U U U U"

  add_part(tab, "potatoes")
  add_part(tab, "butter")
  expect tab.texts(css("#parts .item-link")) == ["Potatoes", "Butter"]
  expect marks(tab, "#recipes", "Baked potato") == "C - - - - - - - -"

  tab.click("Garnish: Butter")
  expect marks(tab, "#recipes", "Baked potato") == "C* - - - - - - - -"

  tab.click("Take out Butter")
  expect marks(tab, "#recipes", "Baked potato") == "- - - - - - - - -"
}

test "an ingredient that's typed into a recipe starts as unknown, and hides no trace" {
  tab = open_tab("/")
  click_cell(tab, "#recipes", "Basket of fries", "Name")
  add_part(tab, "Cajun salt")
  expect marks(tab, "#recipes", "Basket of fries") == "U C M? U U U M? U U"

  tab.click("Undo")
  expect tab.count(css("[data-name='Cajun salt']")) == 0
}

test "a dish that's put on the griddle trades traces with the others there" {
  tab = open_tab("/")
  click_cell(tab, "#recipes", "Roast chicken", "Milk")
  tab.click("Recipe")
  tab.click("Griddle")
  expect marks(tab, "#recipes", "Roast chicken") == "C - - M - - - - -"
  expect marks(tab, "#recipes", "Cheeseburger") == "C C~ - M - - C~ - M~"
  expect tab.is_visible(css("#garnish-hint"))
}

test "a recipe can't be put inside one of its own parts" {
  tab = open_tab("/")
  tab.click("Sauces and preps")
  click_cell(tab, "#recipes", "Mayonnaise", "Name")
  add_part(tab, "Caesar salad")
  expect tab.is_visible("A recipe can't include itself, even through another recipe.")
  expect tab.texts(css("#parts .item-link")) == ["Farm eggs", "Sunflower oil", "Dijon mustard"]
  expect tab.texts(css("#users .item-link")) == ["Aioli", "Caesar dressing"]
  expect tab.is_disabled("Delete")
}

test "a name that's blank or taken is turned down" {
  tab = open_tab("/")
  add_item(tab, "dish", " caesar SALAD")
  expect tab.is_visible("That name is already in use.") and tab.is_disabled("Add")
  tab.click("Cancel")

  click_cell(tab, "#recipes", "Beet salad", "Name")
  tab.type(css("#item-name"), each("", "Cheeseburger"))
  tab.press("enter")
  expect tab.value(css("#item-name")) == "Beet salad" and tab.is_disabled("Undo")
}

test "a name that's still being typed goes to its own dish when another is clicked" {
  tab = open_tab("/")
  click_cell(tab, "#recipes", "Beet salad", "Name")
  tab.type(css("#item-name"), "Beet plate")
  click_cell(tab, "#recipes", "Berry sorbet", "Name")
  expect tab.texts(css("#recipes [data-name]"))[1..3] == ["Beet plate", "Berry sorbet"]
  expect tab.value(css("#item-name")) == "Berry sorbet"
}

test "a deleted dish comes back with Undo" {
  tab = open_tab("/")
  click_cell(tab, "#recipes", "Beet salad", "Name")
  tab.click("Delete")
  expect tab.count(css("[data-name='Beet salad']")) == 0
  tab.click("Undo")
  expect marks(tab, "#recipes", "Beet salad") == "C* - - - C* M* - - -"
}

test "Enter adds the ingredient that was named, and not one with other accents" {
  tab = open_tab("/")
  for name in ["Pâte", "Pâté"] { add_item(tab, "ingredient", name) }
  add_item(tab, "dish", "Toast")
  add_part(tab, "Pâté")
  expect tab.texts(css("#parts .item-link")) == ["Pâté"]
}
