// Two garnishes of one name have to be told apart, on every screen that names one.
import test_tabs { css }
import ./page { click_cell, open_with, store_kitchen }
import ./rules/builders { pesto_kitchen }
import ./rules/kitchen { Id, Kitchen }

with test_tabs

fn garnished(take kitchen: Kitchen, garnishes: [Id]) -> Kitchen {
  toast = kitchen.all(:dish)[0]
  for garnish in garnishes {
    kitchen.add_part(toast, garnish)
    kitchen.set_garnish(toast, garnish, true)
  }

  kitchen
}

test "a note says which Pesto to leave off, while the dish has both" {
  (kitchen, bought, made) = pesto_kitchen()
  tab = open_with(garnished(kitchen, [bought, made]))
  tab.click("Online menu")
  expect tab.texts(css("#menu small")) == [
    "* To avoid milk, leave off Pesto (prep).",
    "* To avoid sesame, leave off Pesto (ingredient).",
  ]

  for step in ["A guest asks", "Milk", "Sesame"] { tab.click(step) }
  expect tab.texts(css("#adjusted li")) == ["Toast Leave off Pesto (ingredient) and Pesto (prep)"]

  store_kitchen(tab, garnished(kitchen, [bought]))
  tab.click("Online menu")
  expect tab.texts(css("#menu small")) == ["* To avoid sesame, leave off Pesto."]
}

test "the matrix, a supplier change and a copy's notice give the kind too" {
  (kitchen, bought, made) = pesto_kitchen()
  tab = open_with(garnished(kitchen, [bought, made]))
  click_cell(tab, "#recipes", "Toast", "Milk")
  expect tab.texts(css("#advice strong")) == ["Leave off Pesto (prep)"]

  for step in [
    "Online menu", "CSV", "Supplier change", "Bread", "Copy the old label", "Milk: Contains",
  ] {
    tab.click(step)
  }

  news = "Milk still contains (leaving off Pesto (prep) no longer removes it)"
  expect tab.texts(css(".changes li")) == [news]
  for step in ["Save the change", "Go to the online menu"] { tab.click(step) }
  expect tab.texts(css(".changes li")) == [news]
  tab.click("Matrix")
  expect tab.texts(css("#advice strong")) == ["Leaving off Pesto (prep) isn't enough"]
}
