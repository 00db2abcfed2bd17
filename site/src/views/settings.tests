import json
import test_tabs { css, open_tab, role }
import ../page { add_item, add_part, marks, open_backup, open_with, type_mark }
import ../rules/builders { soup_kitchen }
import ../rules/kitchen { Kitchen }

with test_tabs

test "a cook goes from an empty kitchen to a menu" {
  set_time_limit(120s)
  tab = open_tab("/")
  tab.click("Start your own")
  expect tab.is_visible("Nothing here yet. Press Add dish to begin.")

  add_item(tab, "dish", "Toast")
  add_part(tab, "Bread")
  type_mark(tab, "Bread", "Wheat/gluten", "c")
  tab.click("I've read the label: the rest are absent")

  tab.click("Settings")
  tab.type("Restaurant's name", "Ada's ")
  tab.click("The UK and EU fourteen")
  tab.press("escape")
  tab.click("Online menu")
  expect tab.is_visible("Allergens at Ada's")

  // Nobody was asked about the five new allergens.
  expect marks(tab, "#menu", "Toast") == "- - - - - - C - - U U U U U"
}

test "each screen has something to say of an empty kitchen" {
  tab = open_tab("/")
  for step in ["Start your own", "Online menu"] { tab.click(step) }
  expect tab.is_visible("There are no dishes yet. Add them in the matrix.")
    and tab.is_disabled("Copy HTML")
  tab.click("Supplier change")
  expect tab.is_visible("There are no ingredients yet.")
  for step in ["A guest asks", "Milk"] { tab.click(step) }
  expect tab.texts(css(".answers .badge")) == ["0", "0", "0"]
}

test "a backup brings back a kitchen that was replaced" {
  set_time_limit(120s)
  tab = open_tab("/")
  type_mark(tab, "Berries", "Milk", "c")
  for step in ["Settings", "Download a backup", "Start empty", "Cancel"] { tab.click(step) }
  expect marks(tab, "#recipes", "Berry sorbet") == "C - - - - - - - -"

  for step in ["Settings", "Start empty", "Replace"] { tab.click(step) }
  expect tab.count(css("[data-name]")) == 0
  open_backup(tab, tab.downloads()[0].body)
  expect marks(tab, "#recipes", "Berry sorbet") == "C - - - - - - - -"
}

test "a file that isn't a backup changes nothing" {
  tab = open_tab("/")
  open_backup(tab, each("\{}", "Dish,Milk"))
  expect tab.is_visible("That file isn't a backup from this page, so nothing was changed.")
  expect tab.is_disabled("Undo")
}

test "a column can be dropped while it's selected" {
  tab = open_tab("/")
  for step in ["Settings", role(:checkbox, "Fish"), "Done"] { tab.click(step) }
  expect marks(tab, "#recipes", "Caesar salad") == "C~ C~ - - - C* - M*"
  expect tab.count(css("#verdict")) == 0
}

test "the cook is told if the kitchen can't be read or saved" {
  tab = open_tab("/")
  tab.store(:local, "kitchen", "damaged")
  expect tab.has_text(css(".alert"), "couldn't be read")

  tab.set_storage_full(true)
  type_mark(tab, "Berries", "Milk", "c")
  expect tab.has_text(css(".alert"), "couldn't save")
  type_mark(tab, "Berries", "Eggs", "c")
  expect marks(tab, "#recipes", "Berry sorbet") == "C C - - - - - - -"
}

// Nothing is in this pie, so it would be marked absent for everything.
fn pie_in_itself() -> Text {
  var kitchen = Kitchen()
  (pie, filling) = (kitchen.add(:dish, "Pie"), kitchen.add(:prep, "Filling"))
  beef = kitchen.add(:ingredient, "Beef")
  kitchen.add_part(pie, filling)
  kitchen.add_part(filling, beef)
  edited = json.encode(kitchen).replace("\"id\":{beef}", "\"id\":{pie}")
  expect json.try_decode<Kitchen>(edited) is not none
  edited
}

test "a backup whose recipe includes itself changes nothing" {
  tab = open_tab("/")
  open_backup(tab, pie_in_itself())
  expect tab.is_visible("That file isn't a backup from this page, so nothing was changed.")
  expect tab.is_disabled("Undo")
}

test "a saved kitchen whose recipe includes itself isn't served as free of everything" {
  tab = open_tab("/")
  tab.store(:local, "kitchen", pie_in_itself())
  tab.reload()
  expect tab.count(css("[data-name='Pie']")) == 0
  expect tab.has_text(css(".alert"), "couldn't be read")
}

test "a saved kitchen that can't be read can still be downloaded, after the next change too" {
  tab = open_tab("/")
  tab.store(:local, "kitchen", pie_in_itself())
  tab.reload()
  for step in ["Start your own", "Settings", "Download what couldn't be read"] { tab.click(step) }
  expect tab.downloads().map(file => file.text()) == [pie_in_itself()]
}

test "a backup has the name that was typed just before it" {
  tab = open_tab("/")
  tab.click("Settings")
  tab.type("Restaurant's name", "Ada's")
  tab.click("Download a backup")
  expect json.decode<Kitchen>(tab.downloads()[0].text()).name == "Ada's"
}

test "a name is saved as one step, however its field is left" {
  set_time_limit(120s)
  tab = open_tab("/")
  for way_out in ["tab", "enter", "escape", "Done", "Download a backup", "The US nine"] {
    tab.click("Settings")
    tab.type("Restaurant's name", "Ada's")
    if way_out is "tab" | "enter" | "escape" { tab.press(way_out) } else { tab.click(way_out) }
    expect json.try_decode<Kitchen>(tab.stored(:local, "kitchen") else "")?.name == "Ada's"

    if tab.is_visible("Done") { tab.click("Done") }
    tab.click("Undo")
    expect tab.texts(css("h1")) == ["The Copper Pot"] and tab.is_disabled("Undo")
  }
}

test "the last allergen can't be unchecked" {
  tab = open_with(soup_kitchen())
  for step in ["Settings", role(:checkbox, "Milk")] { tab.click(step) }
  expect tab.is_visible("Keep at least one allergen.") and tab.is_checked(role(:checkbox, "Milk"))
  tab.click("Done")
  expect tab.texts(css("#recipes thead th")) == ["Name", "Milk"]
}
