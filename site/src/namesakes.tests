// Two garnishes of one name have to be told apart, on every screen that names one.
import json
import test_tabs { css }
import ./page { open_with }
import ./rules/builders { pesto_kitchen }
import ./rules/kitchen { Id, Kitchen }

with test_tabs

fn garnished(take kitchen: Kitchen, garnishes: [Id]) -> Kitchen {
  toast = kitchen.all(:dish)[0]
  for garnish in garnishes {
    kitchen.add_part(toast, garnish)
    kitchen.set_garnish(toast, garnish, true)
  }

  kitchen
}

test "a note says which Pesto to leave off, while the dish has both" {
  (kitchen, bought, made) = pesto_kitchen()
  tab = open_with(garnished(kitchen, [bought, made]))
  tab.click("Online menu")
  expect tab.texts(css("#menu small")) == [
    "* To avoid milk, leave off Pesto (prep).",
    "* To avoid sesame, leave off Pesto (ingredient).",
  ]

  for step in ["A guest asks", "Milk", "Sesame"] { tab.click(step) }
  expect tab.texts(css("#adjusted li")) == ["Toast Leave off Pesto (ingredient) and Pesto (prep)"]

  tab.store(:local, "kitchen", json.encode(garnished(kitchen, [bought])))
  tab.click("Online menu")
  expect tab.texts(css("#menu small")) == ["* To avoid sesame, leave off Pesto."]
}
