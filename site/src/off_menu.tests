// A dish can be put away for the season, and brought back.
import test_tabs { BrowserTab, css, open_tab }
import ./page {
  add_item, click_cell, make_copies, marks, newest_toast, open_backup, open_recipe, open_with,
  saved, show_menu, texts_on_paper, type_mark,
}
import ./rules/builders { cook, diner, toast_kitchen }
import ./store

with test_tabs

// Takes the dish off the menu, or puts it back.
fn toggle(tab: BrowserTab, dish: Str) {
  tab.click("Matrix")
  open_recipe(tab, dish)
  tab.click("On the menu")
}

fn tagged(tab: BrowserTab) -> List<Text> { tab.texts(css("tr:has(.off-menu) [data-name]")) }

test "the matrix keeps a dish that's off in its place, with a tag" {
  set_time_limit(120s)
  tab = open_tab("/")
  toggle(tab, "Beet salad")
  names = tab.texts(css("#recipes tbody tr > :has([data-name])"))
  expect names.size == 10 and names[1] == "Beet salad Off the menu"
  expect tagged(tab) == ["Beet salad"]
  expect marks(tab, "#recipes", "Beet salad") == "C* - - - C* M* - - -"
  click_cell(tab, "#recipes", "Beet salad", "Milk")
  expect tab.texts(css("#advice strong")) == ["Leave off Goat cheese"]

  for step in ["Recipe", "Take out Walnuts"] { tab.click(step) }
  expect marks(tab, "#recipes", "Beet salad") == "C* - - - - - - - -"
  expect not tab.is_checked("On the menu")
  for step in ["Delete", "Undo"] { tab.click(step) }
  expect tagged(tab) == ["Beet salad"]

  tab.click("Undo")
  toggle(tab, "Beet salad")
  expect tagged(tab).is_empty() and saved(tab) == store.sample_kitchen
}

test "a long name doesn't push the tag out of its cell" {
  var kitchen = toast_kitchen()
  kitchen.set_on_menu(kitchen.add(:dish, "Roasted beet salad with goat cheese and walnuts"), false)
  tab = open_with(kitchen)
  tab.resize(each(390, 1280), 800)
  (tag, cell) = (tab.bounding_box(css(".off-menu")), tab.bounding_box(css("td:has(.off-menu)")))
  expect tag.x + tag.width <= cell.x + cell.width and tag.y + tag.height <= cell.y + cell.height
}

test "a name and its tag have room above and below them" {
  tab = open_tab("/")
  toggle(tab, "Beet salad")
  tab.resize(each(390, 1280), 800)
  (tag, cell) = (tab.bounding_box(css(".off-menu")), tab.bounding_box(css("td:has(.off-menu)")))
  name = tab.bounding_box(css("td:has(.off-menu) [data-name]"))
  expect name.y - cell.y >= 4.0 and (cell.y + cell.height) - (tag.y + tag.height) >= 4.0
}

test "taking a dish off is one Undo, and outlasts a reload and a backup" {
  set_time_limit(120s)
  tab = open_tab("/")
  toggle(tab, "Roast chicken")
  tab.press("ctrl+z")
  expect newest_toast(tab) == "Undone. Roast chicken is on the menu."
  expect tab.is_checked("On the menu") and tab.is_disabled("Undo")
  tab.click("Redo")
  expect newest_toast(tab) == "Redone. Roast chicken is off the menu."
  expect not tab.is_checked("On the menu")
  tab.reload()
  expect tagged(tab) == ["Roast chicken"]

  for step in ["Settings", "Download a backup", "Start empty", "Replace"] { tab.click(step) }
  open_backup(tab, tab.downloads()[0].body)
  add_item(tab, "dish", "Soup")
  expect tab.is_checked("On the menu") and tagged(tab) == ["Roast chicken"]
}

test "a prep's panel has no such box" {
  tab = open_tab("/")
  tab.click("Sauces and preps")
  click_cell(tab, "#recipes", "Aioli", "Name")
  expect tab.is_visible("Add to the recipe") and not tab.is_visible("On the menu")
}

test "two tabs can each take a dish off" {
  set_time_limit(120s)
  (office, kitchen) = (open_tab("/"), open_tab("/"))
  toggle(office, "Beet salad")
  toggle(kitchen, "Berry sorbet")
  for tab in [office, kitchen] { expect tagged(tab) == ["Beet salad", "Berry sorbet"] }
}

// The rows of the menu on the screen and on paper, of the HTML both ways, and of the CSV.
fn published(tab: BrowserTab) -> List<List<Text>> {
  made = make_copies(tab)
  rows = css("#menu tr:has([data-name])")
  var copies: List<List<Text>> = [texts_on_paper(tab, rows), tab.texts(rows)]
  for html in [made.web_page, made.copied_html] {
    copies.push(html.split_text("</tr>").list().map(it => Text(it)))
  }

  copies.push(made.csv.lines().map(it => Text(it)))
  copies
}

test "a dish that's off drops out of all that guests get, and the others read as before" {
  set_time_limit(120s)
  tab = open_tab("/")
  before = published(tab)
  toggle(tab, "Beet salad")
  expect published(tab) == before.map(rows => rows.filter(it => not it.contains("Beet salad")))
  expect tab.count(css("#menu [data-name]")) == 9

  for step in ["A guest asks", "Milk"] { tab.click(step) }
  expect tab.count(css("#as-served b")) == 5
  expect tab.texts(css("#adjusted b")) == ["Caesar salad", "Cheeseburger", "Roast chicken"]
  expect tab.texts(css("#ruled-out b")) == ["Chocolate pot"]
}

// Goes to the menu, and reads the notice of a copy that's current, or the rows of one that isn't.
fn copy_news(tab: BrowserTab) -> List<Text> {
  show_menu(tab)
  tab.texts(css(".status.success, .stale dl > div"))
}

const csv_is_current = "The CSV from Mar 1, 2027 is current."

test "a copy's notice treats taking a dish off as a delete, and putting it back as a new dish" {
  set_time_limit(120s)
  tab = open_tab("/")
  for step in ["Online menu", "CSV"] { tab.click(step) }
  toggle(tab, "Beet salad")
  expect copy_news(tab) == ["Beet salad No longer on the menu"]
  toggle(tab, "Beet salad")
  expect copy_news(tab) == [csv_is_current]

  toggle(tab, "Beet salad")
  show_menu(tab)
  tab.click("CSV")
  toggle(tab, "Beet salad")
  expect copy_news(tab) == ["Beet salad New on the menu"]
}

test "a dish's marks keep up while it's off, without dating a copy" {
  set_time_limit(120s)
  tab = open_tab("/")
  toggle(tab, "Berry sorbet")
  for step in ["Online menu", "CSV", "Matrix"] { tab.click(step) }
  type_mark(tab, "Berries", "Milk", "c")
  expect marks(tab, "#recipes", "Berry sorbet") == "C - - - - - - - -"
  expect copy_news(tab) == [csv_is_current]
  toggle(tab, "Berry sorbet")
  show_menu(tab)
  expect marks(tab, "#menu", "Berry sorbet") == "C - - - - - - - -"
}

test "with every dish off, the menu says so and no copy can be made" {
  set_time_limit(120s)
  tab = open_with(toast_kitchen())
  toggle(tab, "Toast")
  tab.click("Online menu")
  expect tab.is_visible("Every dish is off the menu.")
  for button in ["Print", "CSV", "Web page", "Copy HTML"] { expect tab.is_disabled(button) }
  for step in ["A guest asks", "Milk"] { tab.click(step) }
  expect tab.texts(css(".answers .badge")) == ["0", "0", "0"]

  for step in ["Matrix", "Delete", "Online menu"] { tab.click(step) }
  expect tab.is_visible("There are no dishes yet. Add them in the matrix.")
}

test "a stand-in that's off is passed over, until it's back" {
  set_time_limit(120s)
  var d = diner()
  lunch = cook(edit d.kitchen, :dish, "Lunch", [d.bun, d.beef])
  for name in ["Salad", "Slaw"] {
    d.kitchen.add_stand_in(lunch, d.bun, cook(edit d.kitchen, :dish, name, [d.lettuce]))
  }

  tab = open_with(d.kitchen)
  before = published(tab)
  toggle(tab, "Salad")
  expect tab.is_visible("It isn't suggested as a stand-in while it's off.")
  news: List<Text> = [
    "Lunch Wheat/gluten still contains Old note: replace Bun with Salad. New note: replace Bun with Slaw.",
    "Salad No longer on the menu",
  ]
  expect copy_news(tab) == news + news  // The site's table and the CSV each have a notice.
  expect published(tab).all(rows => not rows.any(it => it.contains("Salad")))
  for step in ["A guest asks", "Wheat/gluten"] { tab.click(step) }
  expect tab.texts(css("#adjusted li")).last() == "Lunch Replace Bun with Slaw"

  toggle(tab, "Slaw")
  click_cell(tab, "#recipes", "Lunch", "Wheat/gluten")
  expect tab.texts(css(".advice :is(strong, p)"))
    == ["Bun can't be replaced for now", "Salad is off the menu.", "Slaw is off the menu."]
  tab.click("A guest asks")
  expect tab.texts(css("#ruled-out b")) == ["Lunch"]

  for name in ["Salad", "Slaw"] { toggle(tab, name) }
  expect published(tab) == before
}

test "a dish that's off still counts in the dish that lists it, and on its equipment" {
  set_time_limit(120s)
  var d = diner()
  griddle = d.kitchen.add(:equipment, "Griddle")
  _ = cook(edit d.kitchen, :dish, "Combo", [d.burger])
  _ = cook(edit d.kitchen, :dish, "Toast", [d.bun], using: [griddle])
  _ = cook(edit d.kitchen, :dish, "Steak", [d.beef], using: [griddle])
  tab = open_with(d.kitchen)
  for name in ["Toast", "Burger"] { toggle(tab, name) }
  expect tab.has_text(css("#inspector"), "It still counts in the recipes that list it")

  tab.click("Online menu")
  expect tab.texts(css("#menu [data-name]")) == ["Combo", "Steak"]
  expect marks(tab, "#menu", "Combo") == "C* - C*" and marks(tab, "#menu", "Steak") == "- - M"
}

test "a supplier change lists a dish that's off last, and not as a change to the menu" {
  set_time_limit(120s)
  tab = open_tab("/")
  toggle(tab, "Berry sorbet")
  for step in ["Supplier change", "Sugar", "Copy the old label"] { tab.click(step) }
  for step in ["Peanuts: May contain", "Save the change"] {
    tab.click(step)
    expect tab.texts(css("#affected-count")) == ["It reaches 2 dishes, and changes the menu for 1."]
    expect tab.texts(css("#affected :is(h4, .changes li)")) == [
      "Chocolate pot",
      "Peanuts was absent, may contain",
      "Berry sorbet Off the menu",
      "Peanuts was absent, may contain",
    ]
  }
}
