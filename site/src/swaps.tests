// A swap is offered on every screen and copy, always with what its stand-in brings.
import csv
import test_tabs { BrowserTab, css, open_tab }
import ./page { click_cell, make_copies, marks, open_with, row, store_kitchen, type_mark }
import ./rules/allergens { Mark }
import ./rules/builders { cook, diner, stock, stock_with }
import ./rules/kitchen { Kitchen }

with test_tabs

const milk_note = "* To avoid milk, leave off Cheddar."
const warning = "Almond bun contains tree nuts and may contain milk."
const wheat_note = "* To avoid wheat/gluten, replace Bun with Almond bun. {warning}"

fn notes(tab: BrowserTab, dish: Str) -> List<Text> { tab.texts(css("{row("#menu", dish)} small")) }

test "the menu and its three copies star and note a swap" {
  tab = open_with(diner().kitchen)
  made = make_copies(tab)
  for html in [made.web_page, made.copied_html] {
    expect html.contains(
      "Burger<br><small>{milk_note}</small><br><small>{wheat_note}</small></th>"
        + "<td class='contains'>Contains*</td><td class='absent'>Absent</td><td class='contains'>Contains*</td>"
    )
  }

  expect csv.rows(made.csv, ',')[1]
    == ["Burger", "Contains*", "Absent", "Contains*", "{milk_note} {wheat_note}"]
  for is_printing in [false, true] {
    tab.set_printing(is_printing)
    expect marks(tab, "#menu", "Burger") == "C* - C*"
      and notes(tab, "Burger") == [milk_note, wheat_note]
  }
}

test "the matrix has a sign for a swap, and selecting it gives the suggestion" {
  tab = open_with(diner().kitchen)
  expect marks(tab, "#recipes", "Burger") == "C* - C~"
  expect tab.has_text(css("[aria-label=Recipes] .legend"), "Can be swapped")
  click_cell(tab, "#recipes", "Burger", "Wheat/gluten")
  expect tab.texts(css("#advice :is(strong, .brings)")) == ["Replace Bun with Almond bun", warning]
}

test "a guest is offered the first stand-in that suits them, with its warning" {
  tab = open_with(diner().kitchen)
  for step in ["A guest asks", "Wheat/gluten"] { tab.click(step) }
  expect tab.texts(css("#adjusted h3")) == ["With a change 1"]
  expect tab.texts(css("#adjusted li")) == ["Burger Replace Bun with Almond bun {warning}"]
  tab.click("Milk")
  expect tab.texts(css("#adjusted li"))
    == ["Burger Replace Bun with Lettuce, and leave off Cheddar"]
}

test "an unknown stand-in is passed over" {
  set_time_limit(120s)
  tab = open_with(diner().kitchen)
  type_mark(tab, "Almond bun", "Wheat/gluten", "u")
  tab.click("Online menu")
  expect notes(tab, "Burger") == [milk_note, "* To avoid wheat/gluten, replace Bun with Lettuce."]

  tab.click("Matrix")
  type_mark(tab, "Lettuce", "Wheat/gluten", "u")
  tab.click("Online menu")
  expect marks(tab, "#menu", "Burger") == "C* - C" and notes(tab, "Burger") == [milk_note]
  for step in ["A guest asks", "Wheat/gluten"] { tab.click(step) }
  expect tab.texts(css("#ruled-out b")) == ["Burger"]
}

test "a dish keeps its swaps inside another dish, but not inside a prep" {
  var d = diner()
  fryer = d.kitchen.add(:equipment, "Fryer")
  fries = cook(
    edit d.kitchen,
    :prep,
    "Fries",
    [stock(edit d.kitchen, "Potatoes", :absent)],
    using: [fryer],
  )
  _ = cook(edit d.kitchen, :prep, "Croutons", [d.bun], using: [fryer])
  combo = cook(edit d.kitchen, :dish, "Combo", [d.burger, fries])
  d.kitchen.add_stand_in(combo, fries, stock(edit d.kitchen, "Rice", :absent))
  _ = cook(edit d.kitchen, :dish, "Pie", [cook(edit d.kitchen, :prep, "Filling", [d.burger])])

  tab = open_with(d.kitchen)
  for step in ["A guest asks", "Tree nuts", "Wheat/gluten"] { tab.click(step) }
  expect tab.texts(css("#adjusted li")) == [
    "Burger Replace Bun with Lettuce",
    "Combo Replace Bun with Lettuce in Burger, and replace Fries with Rice",
  ]
  tab.click("Online menu")
  expect marks(tab, "#menu", "Pie") == "C - C" and notes(tab, "Pie").is_empty()
}

test "a copy is out of date if only what a stand-in brings has changed" {
  var d = diner()
  tab = open_with(d.kitchen)
  for step in ["Online menu", "CSV"] { tab.click(step) }
  tab.reload()
  tab.click("Online menu")
  d.kitchen.set_mark(d.lettuce, :milk, :contains)
  d.kitchen.set_mark(d.almond_bun, :soy, :contains)
  store_kitchen(tab, d.kitchen)
  expect tab.count(css(".status.success")) == 1

  d.kitchen.set_mark(d.almond_bun, :milk, :absent)
  store_kitchen(tab, d.kitchen)
  old_note = "Old note: replace Bun with Almond bun. {warning}"
  expect tab.texts(css(".stale .note"))
    == [old_note, "New note: replace Bun with Almond bun. Almond bun contains tree nuts."]

  d.kitchen.set_mark(d.beef, :gluten, :unknown)
  store_kitchen(tab, d.kitchen)
  expect tab.texts(css(".stale .note")) == [old_note, "No change to the order removes it now."]
}

test "a supplier change lists a dish that it only reaches through a stand-in" {
  set_time_limit(120s)
  tab = open_with(diner().kitchen)
  for step in [
    "Online menu", "CSV", "Supplier change", "Almond bun", "Copy the old label", "Milk: Contains",
  ] {
    tab.click(step)
  }

  new_note = "replace Bun with Almond bun. Almond bun contains milk and tree nuts."
  expect tab.texts(css("#affected-count")) == ["It reaches 1 dish, and changes the menu for 1."]
  expect tab.texts(css("#affected :is(h4, small)")) == [
    "Burger",
    "Almond bun, a stand-in for Bun",
    "Old note: replace Bun with Almond bun. {warning}",
    "New note: {new_note}",
  ]

  for step in ["Save the change", "Go to the online menu"] { tab.click(step) }
  expect marks(tab, "#menu", "Burger") == "C* - C*"
  expect notes(tab, "Burger") == [milk_note, "* To avoid wheat/gluten, {new_note}"]
  expect tab.texts(css(".stale dt")) == ["Burger"]

  for step in ["CSV", "Supplier change", "Lettuce"] { tab.click(step) }
  expect tab.texts(css("#affected > li"))
    == ["Burger Lettuce, a stand-in for Bun Its marks and notes stay the same."]
}

test "where only a note changes, the supplier's list and a copy's notice say still" {
  set_time_limit(120s)
  (mark, heading) = each(
    (Mark.contains, "Wheat/gluten still contains"),
    (:may_contain, "Wheat/gluten still may contain"),
    (:unknown, "Wheat/gluten still unknown"),
  )
  var kitchen = Kitchen()
  (bun, beef) = (stock(edit kitchen, "Bun", :absent), stock(edit kitchen, "Beef", :absent))
  kitchen.set_mark(bun, :gluten, mark)
  burger = cook(edit kitchen, :dish, "Burger", [bun, beef])
  kitchen.add_stand_in(burger, bun, stock_with(edit kitchen, "Almond bun", [:tree_nuts]))
  tab = open_with(kitchen)
  for step in [
    "Online menu", "CSV", "Supplier change", "Almond bun", "Copy the old label", "Milk: Contains",
  ] {
    tab.click(step)
  }

  note = "replace Bun with Almond bun. Almond bun contains"
  news = "{heading} Old note: {note} tree nuts. New note: {note} milk and tree nuts."
  expect tab.texts(css("#affected .changes li")) == [news]
  for step in ["Save the change", "Go to the online menu"] { tab.click(step) }
  expect tab.texts(css(".stale .changes li")) == [news]
}

test "a supplier change gives the way into a stand-in, and the inner dish that has it" {
  var d = diner()
  rice = stock(edit d.kitchen, "Rice", :absent)
  d.kitchen.add_stand_in(d.burger, d.beef, cook(edit d.kitchen, :prep, "Patty", [rice]))
  _ = cook(edit d.kitchen, :dish, "Combo", [d.burger])
  tab = open_with(d.kitchen)
  for step in ["Supplier change", "Rice"] { tab.click(step) }
  expect tab.texts(css("#affected .via")) == [
    "Rice through Patty, a stand-in for Beef",
    "Rice through Patty, a stand-in for Beef in Burger",
  ]
}

test "the sample's two stand-ins give it six more stars" {
  set_time_limit(120s)
  tab = open_tab("/")
  tab.click("Online menu")
  present = tab.texts(css("#menu .cell-mark")).filter(text => text != "Absent")
  expect present.size == 32 and present.count(text => text.ends_with("*")) == 19
  expect notes(tab, "Cheeseburger") == [
    "* To avoid milk, leave off Cheddar.",
    "* To avoid eggs, replace Brioche bun with Romaine, and leave off Aioli.",
    "* To avoid wheat/gluten and sesame, replace Brioche bun with Romaine.",
  ]

  for step in ["A guest asks", "Eggs", "Wheat/gluten"] { tab.click(step) }
  expect tab.texts(css(".answers .badge")) == ["5", "2", "3"]
  expect tab.texts(css("#adjusted b")) == ["Caesar salad", "Cheeseburger"]

  for step in ["Settings", "The UK and EU fourteen", "Done", "Online menu"] { tab.click(step) }
  expect notes(tab, "Caesar salad").filter(note => note.contains("Vinaigrette")) == [
    "* To avoid milk, replace Caesar dressing with Vinaigrette, and leave off Parmesan. Vinaigrette contains mustard and sulfites.",
    "* To avoid eggs and fish, replace Caesar dressing with Vinaigrette. Vinaigrette contains mustard and sulfites.",
  ]
}
