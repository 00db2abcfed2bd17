import test_tabs { BrowserTab, css }
import ../page { click_cell, open_backup, open_recipe, open_with, saved }
import ../rules/builders { cook, diner }

with test_tabs

fn enter_stand_in(tab: BrowserTab, line: Str, name: Str) {
  tab.type("Stand-in for {line}", name)
  tab.press("enter")
}

fn stand_ins(tab: BrowserTab) -> List<Text> { tab.texts(css(".stand-ins .item-link")) }

test "a stand-in is named or picked as a line is, and each edit is one Undo" {
  d = diner()
  tab = open_with(d.kitchen)
  open_recipe(tab, "Burger")
  tab.click("Add a stand-in for Beef")
  expect tab.is_focused("Stand-in for Beef")
  enter_stand_in(tab, "Beef", "Tofu")
  tab.type("Stand-in for Beef", "ched")
  tab.click(css("[role=option]", showing: "Cheddar"))
  tab.click("Take out Almond bun as a stand-in for Bun")
  expect stand_ins(tab) == ["Lettuce", "Tofu", "Cheddar"]
  expect page.marks(tab, "#ingredients", "Tofu") == "U U U"

  tab.click("Undo")
  expect stand_ins(tab) == ["Almond bun", "Lettuce", "Tofu", "Cheddar"]
  expect tab.is_visible("Undone. Changed the recipe for Burger.")
  for _ in 0..2 { tab.click("Undo") }
  expect saved(tab) == d.kitchen
}

test "a garnish and a prep's line aren't offered stand-ins" {
  var d = diner()
  _ = cook(edit d.kitchen, :prep, "Croutons", [d.bun])
  tab = open_with(d.kitchen)
  open_recipe(tab, "Burger")
  expect tab.count(css(".add-stand-in")) == 2 and not tab.is_visible("Add a stand-in for Cheddar")
  tab.click("Sauces and preps")
  open_recipe(tab, "Croutons")
  expect tab.count(css(".add-stand-in")) == 0
}

test "the page says why it refuses a stand-in, a garnish or a delete" {
  var d = diner()
  _ = cook(edit d.kitchen, :dish, "Combo", [d.burger])
  tab = open_with(d.kitchen)
  open_recipe(tab, "Burger")
  tab.click("Add a stand-in for Bun")
  for (name, reason) in [
    ("Bun", "A line can't stand in for itself."),
    ("Lettuce", "That's already a stand-in for this line."),
    ("Combo", "A recipe can't include itself, even through another recipe."),
  ] {
    enter_stand_in(tab, "Bun", name)
    expect tab.is_visible(reason)
  }

  tab.type("Stand-in for Bun", "Burger")
  expect tab.texts(css("[role=option]")) == ["New ingredient “Burger”", "New prep “Burger”"]

  tab.click("Garnish: Bun")
  expect tab.is_visible("A garnish can't have stand-ins, since it can be left off.")
  expect not tab.is_checked("Garnish: Bun")

  tab.click(css(".stand-ins .item-link", text: "Lettuce"))
  expect tab.is_disabled("Delete") and tab.is_visible("Not while it's a stand-in.")
  expect tab.texts(css("#stands-in .item-link")) == ["Burger"]
  expect saved(tab) == d.kitchen
}

test "stand-ins go with their line, and come back in order with an Undo, a reload or a backup" {
  set_time_limit(120s)
  tab = open_with(diner().kitchen)
  open_recipe(tab, "Burger")
  tab.click("Take out Bun")
  click_cell(tab, "#ingredients", "Lettuce", "Ingredient")
  expect tab.is_enabled("Delete")

  tab.click("Undo")
  tab.reload()
  open_recipe(tab, "Burger")
  expect stand_ins(tab) == ["Almond bun", "Lettuce"]

  for step in ["Settings", "Download a backup", "Start empty", "Replace"] { tab.click(step) }
  open_backup(tab, tab.downloads()[0].body)
  open_recipe(tab, "Burger")
  expect stand_ins(tab) == ["Almond bun", "Lettuce"]
}
