// A dish can be put away for the season, and brought back.
import test_tabs { BrowserTab, css, open_tab }
import ./page { add_item, click_cell, marks, newest_toast, saved }
import ./store

with test_tabs

// Takes the dish off the menu, or puts it back.
fn toggle(tab: BrowserTab, dish: Str) {
  tab.click("Matrix")
  click_cell(tab, "#recipes", dish, "Name")
  tab.click("On the menu")
}

fn tagged(tab: BrowserTab) -> List<Text> { tab.texts(css("tr:has(.off-menu) [data-name]")) }

test "the matrix keeps a dish that's off in its place, with a tag" {
  set_time_limit(120s)
  tab = open_tab("/")
  toggle(tab, "Beet salad")
  names = tab.texts(css("#recipes tbody tr > :has([data-name])"))
  expect names.size == 10 and names[1] == "Beet salad Off the menu"
  expect tagged(tab) == ["Beet salad"]
  expect marks(tab, "#recipes", "Beet salad") == "C* - - - C* M* - - -"
  click_cell(tab, "#recipes", "Beet salad", "Milk")
  expect tab.texts(css("#advice strong")) == ["Leave off Goat cheese"]

  for step in ["Recipe", "Take out Walnuts"] { tab.click(step) }
  expect marks(tab, "#recipes", "Beet salad") == "C* - - - - - - - -"
  expect not tab.is_checked("On the menu")
  for step in ["Delete", "Undo"] { tab.click(step) }
  expect tagged(tab) == ["Beet salad"]

  tab.click("Undo")
  toggle(tab, "Beet salad")
  expect tagged(tab).is_empty() and saved(tab) == store.sample_kitchen
}

test "taking a dish off is one Undo, and outlasts a reload and a backup" {
  set_time_limit(120s)
  tab = open_tab("/")
  toggle(tab, "Roast chicken")
  tab.press("ctrl+z")
  expect newest_toast(tab) == "Undone. Roast chicken is on the menu."
  expect tab.is_checked("On the menu") and tab.is_disabled("Undo")
  tab.click("Redo")
  expect newest_toast(tab) == "Redone. Roast chicken is off the menu."
  expect not tab.is_checked("On the menu")
  tab.reload()
  expect tagged(tab) == ["Roast chicken"]

  for step in ["Settings", "Download a backup", "Start empty", "Replace", "Settings"] {
    tab.click(step)
  }

  tab.add_file("backup.json", "application/json", tab.downloads()[0].body)
  tab.type(css("input[type=file]"), "backup.json")
  add_item(tab, "dish", "Soup")
  expect tab.is_checked("On the menu") and tagged(tab) == ["Roast chicken"]
}

test "a prep's panel has no such box" {
  tab = open_tab("/")
  tab.click("Sauces and preps")
  click_cell(tab, "#recipes", "Aioli", "Name")
  expect tab.is_visible("Add to the recipe") and not tab.is_visible("On the menu")
}

test "two tabs can each take a dish off" {
  set_time_limit(120s)
  (office, kitchen) = (open_tab("/"), open_tab("/"))
  toggle(office, "Beet salad")
  toggle(kitchen, "Berry sorbet")
  for tab in [office, kitchen] { expect tagged(tab) == ["Beet salad", "Berry sorbet"] }
}
