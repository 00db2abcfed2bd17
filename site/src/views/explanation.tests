import test_tabs { css, open_tab }
import ../page { click_cell, marks, open_with }
import ../rules/builders { cook, diner, soup_kitchen }

with test_tabs

test "a first visit opens on fish through anchovies through dressing" {
  tab = open_tab("/")
  expect tab.texts(css("#inspector h2")) == ["Caesar salad"]
  expect tab.texts(css("#verdict")) == ["Contains fish"]
  expect tab.texts(css("#paths li")) == ["Contains fish through Anchovies through Caesar dressing"]
  expect tab.texts(css("#advice strong")) == ["Replace Caesar dressing with Vinaigrette"]

  click_cell(tab, "#recipes", "Fish and chips", "Wheat/gluten")
  expect tab.count(css(".advice")) == 0
}

test "the fryer's path is shown, and is why an omission isn't suggested" {
  tab = open_tab("/")
  click_cell(tab, "#recipes", "Basket of fries", "Eggs")
  by_fryer = "May contain eggs through Farm eggs through Batter through Battered cod through Fryer through Fries"
  expect tab.texts(css("#paths li"))
    == ["Contains eggs through Farm eggs through Mayonnaise through Aioli", by_fryer]
  expect tab.texts(css("#advice strong")) == ["Leaving off Aioli isn't enough"]
  expect tab.texts(css("#advice p")) == [
    "This would remain: eggs through Farm eggs through Batter through Battered cod through Fryer through Fries.",
  ]
}

test "the arrow keys move the selection, to an omission and then to an absent mark" {
  tab = open_tab("/")
  click_cell(tab, "#recipes", "Berry sorbet", "Milk")
  tab.press("up")
  expect tab.texts(css("#advice strong")) == ["Leave off Goat cheese"]
  tab.press("right")
  expect tab.texts(css("#verdict strong")) == ["No eggs recorded"]
  expect tab.count(css("#paths")) == 0
}

test "a step of a path leads to its own row" {
  tab = open_tab("/")
  tab.click(css("#paths button", text: "Caesar dressing"))
  expect tab.texts(css("#paths li")) == ["Contains fish through Anchovies"]
  expect tab.texts(css("#recipes tr:has(.is-current) [data-name]")) == ["Caesar dressing"]
}

test "a trace beside an unknown shows both paths, and says that there may be more" {
  tab = open_tab("/")
  page.type_mark(tab, "Potatoes", "Fish", "u")
  click_cell(tab, "#recipes", "Basket of fries", "Fish")
  expect tab.has_text(css("#verdict"), "there may be more than a trace")
  expect tab.texts(css("#paths li")) == [
    "May contain fish through Cod through Battered cod through Fryer through Fries",
    "Unknown for fish through Potatoes through Fries",
  ]
}

test "an unknown that would remain isn't said to be the allergen itself" {
  tab = open_tab("/")
  page.type_mark(tab, "Beets", "Milk", "u")
  click_cell(tab, "#recipes", "Beet salad", "Milk")
  expect tab.texts(css("#advice p")) == ["This would remain: unknown for milk through Beets."]
}

test "a stand-in leaves traces on its dish's griddle, by way of earlier orders" {
  var d = diner()
  griddle = d.kitchen.add(:equipment, "Griddle")
  d.kitchen.set_equipment(d.burger, griddle, true)
  _ = cook(edit d.kitchen, :dish, "Steak", [d.beef], using: [griddle])
  tab = open_with(d.kitchen)
  expect marks(tab, "#recipes", "Steak") == "M M M" and marks(tab, "#recipes", "Burger") == "C M C"

  click_cell(tab, "#recipes", "Steak", "Tree nuts")
  expect tab.texts(css("#paths li"))
    == ["May contain tree nuts through Almond bun through Burger through Griddle"]
  click_cell(tab, "#recipes", "Burger", "Tree nuts")
  expect tab.texts(css("#paths li"))
    == ["May contain tree nuts through Almond bun through earlier orders of Burger through Griddle"]
  click_cell(tab, "#recipes", "Burger", "Milk")
  expect tab.texts(css("#advice p")) == [
    "This would remain: milk through Almond bun through earlier orders of Burger through Griddle.",
  ]

  tab.click("Recipe")
  expect tab.is_visible(css("#stand-in-hint"))
  tab.click("Take out Almond bun as a stand-in for Bun")
  expect marks(tab, "#recipes", "Steak") == "M - M" and marks(tab, "#recipes", "Burger") == "C - C"
}

test "a stand-in that doesn't help has its own path shown, or else one that would stay beside it" {
  var d = diner()
  for id in [d.almond_bun, d.lettuce] { d.kitchen.set_mark(id, :gluten, :unknown) }
  _ = cook(edit d.kitchen, :dish, "Combo", [d.burger])
  tab = open_with(d.kitchen)
  click_cell(tab, "#recipes", "Burger", "Wheat/gluten")
  expect tab.texts(css(".advice :is(strong, p)")) == [
    "Replacing Bun isn't enough",
    "With Almond bun, this would remain: unknown for wheat/gluten through Almond bun.",
    "With Lettuce, this would remain: unknown for wheat/gluten through Lettuce.",
  ]

  page.type_mark(tab, "Lettuce", "Wheat/gluten", "a")
  page.type_mark(tab, "Beef", "Wheat/gluten", "m")
  click_cell(tab, "#recipes", "Combo", "Wheat/gluten")
  expect tab.texts(css(".advice :is(strong, p)")) == [
    "Replacing Bun in Burger isn't enough",
    "With Almond bun, this would remain: unknown for wheat/gluten through Almond bun through Burger.",
    "With Lettuce, this would remain: wheat/gluten through Beef through Burger.",
  ]
}

test "a path that ends at an empty prep says so" {
  tab = open_with(soup_kitchen())
  click_cell(tab, "#recipes", "Soup", "Milk")
  expect marks(tab, "#recipes", "Soup") == "U"
  expect tab.texts(css("#paths li"))
    == ["Unknown for milk through Stock Stock has no ingredients yet."]
}
