// Pasting a supplier's sheet into the ingredient grid.
import json
import test_tabs { BrowserTab, css, open_tab }
import ../page { click_cell, marks }
import ../rules/kitchen { Kitchen }
import ../store { sample_kitchen }

with test_tabs

// Commas stand for the tabs between cells.
fn paste(tab: BrowserTab, rows: [Str]) {
  tab.paste(css("#ingredients table"), rows.join("\n").replace(",", "\t"))
}

// The sample isn't saved until it's changed.
fn saved(tab: BrowserTab) -> Kitchen {
  json.decode<Kitchen>(tab.stored(:local, "kitchen") else return sample_kitchen)
}

test "pasting what's already recorded changes nothing, though the grid has other rows between" {
  tab = open_tab("/")
  click_cell(tab, "#ingredients", "Beef", "Ingredient")
  paste(tab, [
    "Beef,a,a,a,a,a,a,a,a,a",
    "Butter,c,a,a,a,a,a,a,a,a",
    "Cheddar,c,a,a,a,a,a,a,a,a",
    "Chicken,a,a,a,a,a,a,a,a,a",
  ])
  expect marks(tab, "#recipes", "Cheeseburger") == "C* C - M - - C - M"
  expect marks(tab, "#recipes", "Berry sorbet") == "- - - - - - - - -"
  expect saved(tab) == sample_kitchen
}
