import test_tabs { css, open_tab, role }
import ../page {
  add_item, click_cell, has_dot, make_copies, marks, open_with, row, show_menu, store_kitchen,
  type_mark,
}
import ../rules/builders
import ../rules/drawn { all_kitchens }
import ../rules/kitchen { Kitchen }
import ../rules/model { Table, TableRow, expect_menu_of }

with test_tabs

test "the menu has each dish's marks, and notes the garnishes that account for them" {
  tab = open_tab("/")
  tab.click("Online menu")
  expect tab.count(css("#menu [data-name]")) == 10
  expect marks(tab, "#menu", "Caesar salad") == "C* C* C* - - - C* - M*"
  expect tab.texts(css("{row("#menu", "Beet salad")} small")) == [
    "* To avoid milk, leave off Goat cheese.",
    "* To avoid tree nuts and peanuts, leave off Walnuts.",
  ]
  expect tab.count(css("{row("#menu", "Basket of fries")} small")) == 0
}

test "the menu of a drawn kitchen shows the model's marks and suggestions" {
  set_time_limit(120s)
  tab = open_tab("/")
  tab.click("Online menu")
  which = each(0, 1, 2)
  for seed in 0..12 {
    kitchen = all_kitchens(u64(seed))[which]
    store_kitchen(tab, kitchen)
    var shown = Table { headings: tab.texts(css("#menu thead th"))[1..] }
    for name in tab.texts(css("#menu [data-name]")) {
      line = row("#menu", name.replace(`"`, `\"`))
      (cells, notes) = (tab.texts(css("{line} .cell-mark")), tab.texts(css("{line} small")))
      shown.rows.push(TableRow { name, cells, notes })
    }

    expect_menu_of(kitchen, shown)
  }
}

test "what's copied and downloaded has the latest marks" {
  tab = open_tab("/")
  type_mark(tab, "Berries", "Milk", "u")
  made = make_copies(tab)

  sorbet = "Berry sorbet</th><td class='unknown'>Unknown</td><td class='absent'>"
  expect made.copied_html.contains(sorbet)
  expect tab.downloads().map(file => file.name) == ["allergens.html", "allergens.csv"]
  expect made.web_page.contains(sorbet)
  expect made.csv.contains("\nBerry sorbet,Unknown,Absent,")
}

test "an exported table is out of date once a mark, an omission or a dish changes" {
  set_time_limit(120s)
  tab = open_tab("/")
  tab.click("Online menu")
  button = each("Copy HTML", "Web page", "CSV", "Print")
  tab.click(button)
  tab.reload()
  type_mark(tab, "Chicken", "Milk", "m")
  type_mark(tab, "Berries", "Soy", "c")
  click_cell(tab, "#recipes", "Beet salad", "Name")
  tab.click("Delete")
  add_item(tab, "dish", "Soup")

  expect has_dot(tab)
  show_menu(tab)
  expect tab.texts(css(".stale dl > div")) == [
    "Berry sorbet Soy was absent, contains",
    "Roast chicken Milk still contains (leaving off Herb butter no longer removes it)",
    "Soup New on the menu",
    "Beet salad No longer on the menu",
  ]

  tab.click(button)
  expect tab.count(css(".stale, .dot")) == 0
}

test "a change that no guest would see doesn't date the table" {
  tab = open_tab("/")
  tab.click("Online menu")
  tab.click("CSV")
  tab.click("Matrix")
  type_mark(tab, "Anchovies", "Milk", "u")
  expect tab.is_enabled("Undo") and tab.count(css(".dot")) == 0
}

test "a long menu can be scrolled to its end, and all of it is printed" {
  var kitchen = Kitchen()
  salt = builders.stock(edit kitchen, "Salt", :absent)
  for n in 100..220 { _ = builders.cook(edit kitchen, :dish, "Dish {n}", [salt]) }
  tab = open_tab("/")
  store_kitchen(tab, kitchen)
  tab.click("Online menu")
  for _ in 0..3 { tab.scroll_by(css(".panel"), 0.0, 9000.0) }
  expect tab.is_visible("Dish 219")

  tab.set_printing(true)
  expect tab.count(css("#menu [data-name]")) == 120
}

test "dropping a column dates the table" {
  tab = open_tab("/")
  for step in ["Online menu", "CSV", "Settings", role(:checkbox, "Soy"), "Done"] { tab.click(step) }
  expect tab.texts(css(".stale p")) == ["Its columns are different now."]
}

test "a mark in a column that the copy lacks isn't said to be as it was" {
  tab = open_with(builders.toast_kitchen())
  for step in ["Online menu", "CSV", "Settings", role(:checkbox, "Soy"), "Done"] { tab.click(step) }
  expect tab.texts(css(".changes li")) == ["Soy absent"]
}

test "a new name dates the table, and it's current again after an Undo" {
  tab = open_tab("/")
  for step in ["Online menu", "CSV", "Settings"] { tab.click(step) }
  tab.type("Restaurant's name", "The Tin Pot")
  tab.click("Done")
  expect tab.texts(css(".stale p")) == ["The restaurant's name has changed."]
  expect tab.count(css(".status.success")) == 0

  tab.click("Undo")
  expect tab.count(css(".stale, .dot")) == 0
  expect tab.texts(css(".status.success")) == ["The CSV from Mar 1, 2027 is current."]
}

test "a change in one tab dates the table in another" {
  (office, kitchen) = (open_tab("/"), open_tab("/"))
  for step in ["Online menu", "CSV"] { office.click(step) }
  type_mark(kitchen, "Berries", "Soy", "c")
  expect office.texts(css(".stale dl > div")) == ["Berry sorbet Soy was absent, contains"]

  expect has_dot(kitchen)
  show_menu(kitchen)
  kitchen.click("CSV")
  expect office.count(css(".stale, .dot")) == 0
}
