import test_tabs { css, open_tab }
import ../page { click_cell, marks, open_with }
import ../rules/kitchen { Kitchen }

with test_tabs

test "a new flour is followed through the batter and the fryer, and changes nothing until it's saved" {
  tab = open_tab("/")
  for step in ["Supplier change", "Flour", "Copy the old label", "Soy: Contains"] {
    tab.click(step)
  }

  expect tab.texts(css("#affected > li")) == [
    "Basket of fries Traces of Flour through Batter through Battered cod through Fryer through Fries Soy was absent, may contain",
    "Fish and chips Flour through Batter through Battered cod Soy was absent, contains",
  ]
  expect tab.is_disabled("Undo")

  tab.type("New supplier", "Stone Mill")
  tab.click("Save the change")
  expect tab.is_visible("Stone Mill") and tab.count(css("#affected > li")) == 2

  tab.click("Undo")
  expect not tab.is_visible("Stone Mill") and tab.count(css("#affected")) == 0
}

test "a dish is listed even if its marks stay the same" {
  tab = open_tab("/")
  for step in ["Supplier change", "Lemon", "Copy the old label", "Fish: May contain"] {
    tab.click(step)
  }

  expect tab.texts(css("#affected-count")) == ["It reaches 4 dishes, and changes the menu for 3."]
  expect tab.texts(css("#affected h4"))
    == ["Beet salad", "Berry sorbet", "Caesar salad", "Fish and chips"]

  tab.click("Discard")
  expect tab.count(css("#affected")) == 0 and tab.is_disabled("Undo")
}

test "a whole supplier's new products are unknown until their labels are read" {
  tab = open_tab("/")
  for step in ["Supplier change", "Corner Bakery"] { tab.click(step) }
  expect tab.texts(css("#affected h4")) == ["Caesar salad", "Cheeseburger"]

  for step in ["Save the change", "Matrix"] { tab.click(step) }
  expect marks(tab, "#recipes", "Cheeseburger") == "C~ C~ U~ M? U~ U~ U~ U~ U~"
  click_cell(tab, "#ingredients", "Brioche bun", "Milk")
  expect tab.value("Supplier") == "Corner Bakery"
}

test "an ingredient that's deleted drops out of a change that was begun" {
  tab = open_tab("/")
  page.add_item(tab, "ingredient", "Capers")
  tab.click("Switching supplier? See which dishes change")
  expect tab.texts(css("#affected-count")) == ["It reaches 0 dishes, and changes the menu for 0."]

  for step in ["Matrix", "Delete", "Supplier change"] { tab.click(step) }
  expect not tab.is_visible("Save the change")
}

test "copying the old label doesn't vouch for allergens that weren't on the screen" {
  tab = open_tab("/")
  for step in ["Supplier change", "Berries", "Copy the old label", "Save the change"] {
    tab.click(step)
  }

  for step in ["Matrix", "Settings", "The UK and EU fourteen", "Done"] { tab.click(step) }
  expect marks(tab, "#recipes", "Berry sorbet") == "- - - - - - - - - U U U U U"
}

test "a change that was begun isn't carried into another kitchen" {
  tab = open_tab("/")
  for step in ["Supplier change", "Anchovies", "Start your own"] { tab.click(step) }
  page.add_item(tab, "ingredient", "Capers")
  tab.click("Supplier change")
  expect tab.is_visible("Capers") and not tab.is_visible("Save the change")
}

test "a new label isn't handed on to another ingredient after an Undo" {
  tab = open_tab("/")
  page.add_item(tab, "ingredient", "Capers")
  for step in ["Switching supplier? See which dishes change", "Fish: Absent", "Matrix", "Undo"] {
    tab.click(step)
  }

  // This gets the id that the capers had.
  page.add_item(tab, "ingredient", "Fish sauce")
  tab.click("Supplier change")
  expect not tab.is_visible("Save the change")

  tab.click("Fish sauce")
  expect tab.attribute("Fish: Unknown", "aria-pressed") == "true"
}

test "an ingredient that's renamed stays in the change, and its new label is saved" {
  tab = open_tab("/")
  for step in [
    "Supplier change", "Flour", "Copy the old label", "Soy: Contains", "Beef", "Matrix",
  ] {
    tab.click(step)
  }

  tab.type("Find an ingredient", "Flour")
  click_cell(tab, "#ingredients", "Flour", "Ingredient")
  tab.type(css("#item-name"), "Bread flour")
  for step in ["Supplier change", "Save the change", "Matrix"] { tab.click(step) }
  expect marks(tab, "#recipes", "Fish and chips") == "- C C - - - C C -"
}

test "a change that was begun is still there after a reload, and one that was saved isn't" {
  tab = open_tab("/")
  for step in ["Supplier change", "Flour", "Copy the old label", "Soy: Contains"] {
    tab.click(step)
  }

  tab.type("New supplier", "Stone Mill")
  tab.reload()
  tab.click("Supplier change")
  expect tab.is_visible("Save the change") and tab.value("New supplier") == "Stone Mill"

  tab.click("Save the change")
  tab.reload()
  expect marks(tab, "#recipes", "Fish and chips") == "- C C - - - C C -"
  tab.click("Supplier change")
  expect not tab.is_visible("Save the change")
}

test "two tabs work on one change, and neither is left showing the last one's report" {
  (office, kitchen) = (open_tab("/"), open_tab("/"))
  for step in ["Supplier change", "Beef", "Save the change"] { office.click(step) }
  for step in ["Supplier change", "Berries", "Copy the old label", "Milk: Contains"] {
    kitchen.click(step)
  }

  expect office.texts(css("#affected h4")) == ["Berry sorbet"]
  office.click("Soy: May contain")
  for step in ["Save the change", "Matrix"] { kitchen.click(step) }
  expect marks(kitchen, "#recipes", "Berry sorbet") == "C - - - - - - M -"
  expect not office.is_visible("Save the change")
}

test "the cook is warned that another kitchen would lose a change that was begun" {
  tab = open_tab("/")
  page.type_mark(tab, "Berries", "Milk", "c")
  warning = "The supplier change that you haven't saved will be lost."
  tab.click("Start your own")
  expect not tab.has_text(css("dialog"), warning)
  for step in ["Cancel", "Supplier change", "Flour", "Start your own"] { tab.click(step) }
  expect tab.has_text(css("dialog"), warning)
}

test "a change can be made and saved while the browser's storage is full" {
  tab = open_tab("/")
  tab.set_storage_full(true)
  for step in ["Supplier change", "Berries", "Copy the old label", "Milk: Contains"] {
    tab.click(step)
  }

  for step in ["Save the change", "Matrix"] { tab.click(step) }
  expect marks(tab, "#recipes", "Berry sorbet") == "C - - - - - - - -"
  expect tab.has_text(css(".alert.danger"), "couldn't save")
}

test "ingredients are grouped by supplier, whatever its case, and those with none come last" {
  var kitchen = Kitchen()
  for (name, supplier) in [
    ("Salt", ""), ("Butter", "Hillside Farm"), ("Cream", "hillside farm"), ("Flour", "Metro"),
  ] {
    kitchen.set_supplier(kitchen.add(:ingredient, name), supplier)
  }

  tab = open_with(kitchen)
  tab.click("Supplier change")
  expect tab.texts(css(".supplier"))
    == ["Hillside Farm Butter Cream", "Metro Flour", "No supplier named Salt"]
}
