import random
import test_tabs { css, open_tab }
import ../page { click_cell, marks, newest_toast, open_on, saved, store_kitchen, type_mark }
import ../rules/allergens { Allergen }
import ../rules/kitchen { Kitchen }

with test_tabs

test "a typed mark reaches the dishes, three recipes up, and is still there after a reload" {
  tab = open_tab("/")
  type_mark(tab, "Dijon mustard", "Soy", "may contain")
  expect marks(tab, "#ingredients", "Dijon mustard") == "- - - - - - - M -"
  tab.reload()
  expect marks(tab, "#recipes", "Cheeseburger") == "C* C~ - M - - C~ M* M~"
  expect marks(tab, "#recipes", "Caesar salad") == "C~ C~ C~ - - - C* M M*"
}

test "a letter and Tab fills in one cell after another" {
  tab = open_tab("/")
  click_cell(tab, "#ingredients", "Berries", "Milk")
  for key in ["c", "tab", "m", "tab", "u", "tab", "a", "tab"] { tab.press(key) }
  expect marks(tab, "#recipes", "Berry sorbet") == "C M U - - - - - -"
}

test "a word that isn't a mark is refused, and Escape leaves the cell as it was" {
  tab = open_tab("/")
  type_mark(tab, "Anchovies", "Fish", "no")
  expect tab.has_text(css("main"), "must be contains, may contain, absent or unknown")
  tab.press("escape")
  expect marks(tab, "#ingredients", "Anchovies") == "- - C - - - - - -"
  expect tab.is_disabled("Undo")
}

test "a cleared cell is unknown, and so is its dish" {
  tab = open_tab("/")
  click_cell(tab, "#ingredients", "Berries", "Eggs")
  tab.press("delete")
  expect marks(tab, "#recipes", "Berry sorbet") == "- U - - - - - - -"
}

test "a block can be pasted, or filled by a button, and is undone in one step" {
  tab = open_tab("/")
  click_cell(tab, "#ingredients", "Beets", "Eggs")
  tab.paste(css("#ingredients table"), "contains\tMay contain\n\tc")
  expect marks(tab, "#ingredients", "Beets") == "- C M - - - - - -"
  expect marks(tab, "#ingredients", "Berries") == "- U C - - - - - -"

  click_cell(tab, "#ingredients", "Beets", "Milk")
  tab.press("shift+right")
  tab.press("shift+down")
  tab.click(css(".fill button", text: "May contain"))
  expect marks(tab, "#ingredients", "Berries") == "M M C - - - - - -"

  tab.press("ctrl+z")
  expect marks(tab, "#ingredients", "Beets") == "- C M - - - - - -"
  tab.click("Redo")
  expect marks(tab, "#ingredients", "Beets") == "M M M - - - - - -"
}

test "the buttons mark the row that a search found, and nothing while a dish is selected" {
  tab = open_tab("/")
  expect tab.is_disabled(css(".fill button", text: "Contains"))
  expect tab.texts(css("tr:has(.source) [data-name]")) == ["Anchovies"]

  tab.type("Find an ingredient", "sugar")
  click_cell(tab, "#ingredients", "Sugar", "Soy")
  tab.click(css(".fill button", text: "Contains"))
  expect marks(tab, "#recipes", "Berry sorbet") == "- - - - - - - C -"
}

test "two tabs keep each other's changes, and one can't undo the other's" {
  (first, second) = (open_tab("/"), open_tab("/"))
  type_mark(first, "Berries", "Milk", "c")
  type_mark(second, "Sugar", "Eggs", "m")
  expect marks(first, "#recipes", "Berry sorbet") == "C M - - - - - - -"
  expect first.is_disabled("Undo") and second.is_enabled("Undo")
}

test "a mark that's still being typed is kept when the cook clicks elsewhere" {
  tab = open_tab("/")
  click_cell(tab, "#ingredients", "Berries", "Milk")
  tab.press("c")
  tab.click(each("Online menu", "Sauces and preps", "Eggs: Absent"))
  tab.reload()
  expect marks(tab, "#recipes", "Berry sorbet") == "C - - - - - - - -"
}

test "the cook is told when a word that isn't a mark is left behind" {
  tab = open_tab("/")
  click_cell(tab, "#ingredients", "Berries", "Milk")
  for key in ["y", "e", "s"] { tab.press(key) }
  click_cell(tab, "#recipes", "Berry sorbet", "Milk")
  expect tab.has_text(css("main"), "must be contains, may contain, absent or unknown")
}

test "the divider between the grids can be moved" {
  tab = open_tab("/")
  before = tab.bounding_box(css("#recipes")).height
  tab.press_in(css("[role=separator]"), "down")
  expect tab.bounding_box(css("#recipes")).height > before
}

test "a button says how many cells of a block it marked, and each press is one Undo" {
  tab = open_on(1400, 900)
  tab.click("Keep the recipes")
  var history: List<Kitchen> = [saved(tab)]
  click_cell(tab, "#ingredients", "Anchovies", "Milk")
  tab.key_down("shift")
  click_cell(tab, "#ingredients", "Butter", "Crustaceans")
  tab.key_up("shift")
  for (button, said, shown) in [
    ("Contains", "contains", "C C C C U U U U U"),
    ("May contain", "may contain", "M M M M U U U U U"),
    ("Absent", "absent", "- - - - U U U U U"),
  ] {
    tab.click(css(".fill button", text: button))
    expect newest_toast(tab) == "Marked 24 cells as {said}."
    expect marks(tab, "#ingredients", "Beets") == shown
    expect tab.count(css("#ingredients [aria-selected=true]")) == 24
    history.push(saved(tab))
  }

  for earlier in reverse history[..3] {
    tab.click("Undo")
    expect saved(tab) == earlier
  }
}

// How many of the ingredients' marks aren't the same in the two kitchens.
fn differences(before: Kitchen, after: Kitchen) -> Int {
  before.all(:ingredient).sum(
    id => Allergen.all.count(
      it => before.items[id].label.mark(it) != after.items[id].label.mark(it)
    )
  )
}

test "whatever a button marks, it says how many cells if there are several" {
  set_time_limit(120s)
  tab = open_on(1400, 900)
  tab.click("Keep the recipes")
  unmarked = saved(tab)
  var rng = random.new(1)
  for round in 0..10 {
    store_kitchen(tab, unmarked)
    tab.reload()
    click_cell(tab, "#ingredients", "Beef", ["Ingredient", "Milk", "Soy"][round % 3])
    tab.press("shift+right")
    for _ in 0..rng.below(3) { tab.press(["shift+down", "shift+right"][rng.below(2)]) }
    (button, said) = [
      (css(".fill button", text: "Contains"), "contains"),
      (css(".fill button", text: "May contain"), "may contain"),
      (css(".fill button", text: "Absent"), "absent"),
      (Text("I've read the label: the rest are absent"), "absent"),
      (Text("Fish: Contains"), "contains"),
    ][round % 5]
    tab.click(button)
    count = differences(unmarked, saved(tab))
    expect count > 0
    expect newest_toast(tab) == if count == 1 { "" } else { "Marked {count} cells as {said}." }
  }
}

// The README gives both of these as limits.
test "Tab stays on the last column, and an arrow doesn't end a typed mark" {
  tab = open_on(1400, 900)
  click_cell(tab, "#ingredients", "Beef", "Sesame")
  for key in ["c", "tab", "m", "tab"] { tab.press(key) }
  click_cell(tab, "#ingredients", "Beef", "Milk")
  for key in ["m", "down", "a", "enter"] { tab.press(key) }
  expect marks(tab, "#ingredients", "Beef") == "M - - - - - - - M"
  expect marks(tab, "#ingredients", "Beets") == "- - - - - - - - -"
}
