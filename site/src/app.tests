import test_tabs { css, open_tab }
import ./page { marks }

with test_tabs

// The columns are milk, eggs, fish, crustaceans, tree nuts, peanuts, wheat, soy and sesame.
test "the sample's dishes have the marks that were worked out by hand" {
  tab = open_tab("/")
  expected = [
    ("Basket of fries", "- C M - - - M - -"),
    ("Beet salad", "C* - - - C* M* - - -"),
    ("Berry sorbet", "- - - - - - - - -"),
    ("Caesar salad", "C C C - - - C* - M*"),
    ("Cheeseburger", "C* C - M - - C - M"),
    ("Chocolate pot", "C C - - M - - C -"),
    ("Fish and chips", "- C C - - - C - -"),
    ("Garlic shrimp", "- - - C - U* - C* U*"),
    ("Roast chicken", "C* - - - - - - - -"),
    ("Tofu rice bowl", "- - - U* - U* - C C*"),
  ]
  expect tab.texts(css("#recipes [data-name]")) == expected.map(((name, _)) => Text(name))
  for (name, row) in expected { expect marks(tab, "#recipes", name) == row }
}

test "preps and equipment have rows too" {
  tab = open_tab("/")
  tab.click("Sauces and preps")
  expect marks(tab, "#recipes", "Fries") == "- M M - - - M - -"
  tab.click("Shared equipment")
  expect marks(tab, "#recipes", "Griddle") == "- - - M - - - - -"
}
