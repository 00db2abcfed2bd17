import test_tabs { css, open_tab, wait }
import ./page { marks }

with test_tabs

// The columns are milk, eggs, fish, crustaceans, tree nuts, peanuts, wheat, soy and sesame.
test "the sample's dishes have the marks that were worked out by hand" {
  tab = open_tab("/")
  expected = [
    ("Basket of fries", "- C M - - - M - -"),
    ("Beet salad", "C* - - - C* M* - - -"),
    ("Berry sorbet", "- - - - - - - - -"),
    ("Caesar salad", "C C C - - - C* - M*"),
    ("Cheeseburger", "C* C - M - - C - M"),
    ("Chocolate pot", "C C - - M - - C -"),
    ("Fish and chips", "- C C - - - C - -"),
    ("Garlic shrimp", "- - - C - U* - C* U*"),
    ("Roast chicken", "C* - - - - - - - -"),
    ("Tofu rice bowl", "- - - U* - U* - C C*"),
  ]
  expect tab.texts(css("#recipes [data-name]")) == expected.map(((name, _)) => Text(name))
  for (name, row) in expected { expect marks(tab, "#recipes", name) == row }
}

test "preps and equipment have rows too" {
  tab = open_tab("/")
  tab.click("Sauces and preps")
  expect marks(tab, "#recipes", "Fries") == "- M M - - - M - -"
  tab.click("Shared equipment")
  expect marks(tab, "#recipes", "Griddle") == "- - - M - - - - -"
}

test "each of the first visit's examples shows what it promises" {
  tab = open_tab("/")
  tab.click("Why might the fries contain fish?")
  expect tab.texts(css("#paths .crossing")) == ["through Fryer"]
  tab.click("Can the beet salad be made without milk?")
  expect tab.texts(css("#advice strong")) == ["Leave off Goat cheese"]
  tab.click("Would no aioli make the fries free of eggs?")
  expect tab.texts(css("#advice strong")) == ["Leaving off Aioli isn't enough"]
  tab.click("Why is the tofu bowl unknown for peanuts?")
  expect tab.texts(css("#paths li")) == ["Unknown for peanuts through Chili crisp"]
}

test "every screen fits a phone, where a selection opens over the grid" {
  tab = open_tab("/")
  tab.resize(390, 800)
  expect not tab.overflows_horizontally(css("#recipes"))
  expect tab.bounding_box(css("#inspector")).y > 800.0

  page.click_cell(tab, "#recipes", "Basket of fries", "Fish")
  wait(1s)
  expect tab.bounding_box(css("#verdict")).y < 700.0
  for screen in ["Online menu", "Supplier change", "A guest asks", "Matrix"] {
    tab.click(screen)
    expect not tab.overflows_horizontally(css("html"))
      and not tab.overflows_horizontally(css(".panel"))
  }
}

test "random use doesn't break the page" {
  set_time_limit(180s)
  tab = open_tab("/")
  tab.click(each("Recipe", "Supplier change"))
  tab.run_random_steps(60)
}
