// Helpers for the page's tests.
import json
import test_tabs { BrowserTab, css, open_blank_tab, wait }
import ./rules/kitchen { Kitchen }
import ./store

pub fn open_with(kitchen: Kitchen) -> BrowserTab {
  tab = open_blank_tab()
  store_kitchen(tab, kitchen)
  tab.visit("/")
  tab
}

// Opens the sample in a window of this size.
pub fn open_on(width: Int, height: Int, is_touch: Bool = false) -> BrowserTab {
  tab = open_blank_tab()
  if is_touch { tab.add_touch_screen() }
  tab.resize(width, height)
  tab.visit("/")
  tab
}

// Saves it as another tab would.
pub fn store_kitchen(tab: BrowserTab, kitchen: Kitchen, is_heard: Bool = true) {
  tab.store(:local, "kitchen", json.encode(kitchen), is_heard)
}

pub fn rename_restaurant(tab: BrowserTab, name: Str) {
  tab.click("Settings")
  tab.type("Restaurant's name", name)
  tab.click("Done")
}

pub fn open_backup(tab: BrowserTab, contents: [u8]) {
  tab.click("Settings")
  tab.add_file("backup.json", "application/json", contents)
  tab.type(css("input[type=file]"), "backup.json")
}

// The sample isn't saved until it's changed.
pub fn saved(tab: BrowserTab) -> Kitchen {
  json.decode<Kitchen>(tab.stored(:local, "kitchen") else return store.sample_kitchen)
}

// The table's row whose first cell has this name.
pub fn row(within: Str, name: Str) -> Text { "{within} tr:has([data-name=\"{name}\"])" }

// A row's marks in the order of its columns, as C, M, U, or a dash for absent. A question mark adds
// "partly unknown", a star adds "can be left off", and a tilde adds "can be swapped".
pub fn marks(tab: BrowserTab, within: Str, name: Str) -> Text {
  tab.texts(css("{row(within, name)} .cell-mark")).map(shorten).join(" ")
}

fn shorten(text: Text) -> Text {
  var short = text
    .replace(", can be left off", "*")
    .replace(", can be swapped", "~")
    .replace(", and partly unknown", "?")
  for (word, letter) in [
    ("Contains", "C"), ("May contain", "M"), ("Unknown", "U"), ("Absent", "-"),
  ] {
    short = short.replace(word, letter)
  }

  short
}

// A row's cell, in the column with this heading.
pub fn cell(tab: BrowserTab, within: Str, name: Str, heading: Str) -> Text {
  column =
    tab.texts(css("{within} thead th")).find(heading) else panic("no column has that heading")
  css("{row(within, name)} > :nth-child({column + 1})")
}

pub fn click_cell(tab: BrowserTab, within: Str, name: Str, heading: Str) {
  tab.click(cell(tab, within, name, heading))
}

pub fn open_recipe(tab: BrowserTab, name: Str) { click_cell(tab, "#recipes", name, "Name") }

// Types over an ingredient's cell, as in a spreadsheet.
pub fn type_mark(tab: BrowserTab, ingredient: Str, heading: Str, text: Str) {
  tab.type("Find an ingredient", ingredient)
  click_cell(tab, "#ingredients", ingredient, heading)
  for letter in text.chars {
    tab.press(if letter == ' ' { "space" } else { "{letter}" })
  }

  tab.press("enter")
}

pub fn add_item(tab: BrowserTab, kind: Str, name: Str) {
  tab.click("Add {kind}")
  tab.type(css("#new-name"), name)
  tab.press("enter")
}

// Adds what has that name to the recipe that's open, or else a new ingredient.
pub fn add_part(tab: BrowserTab, name: Str) {
  tab.type("Add to the recipe", name)
  tab.press("enter")
}

// This leaves out the button that dismisses it.
pub fn newest_toast(tab: BrowserTab) -> Text {
  tab.texts(css("[data-kind]")).first()?.replace(" ×", "") else ""
}

// The name at the top of the panel.
pub fn panel(tab: BrowserTab) -> Text { tab.texts(css("#inspector h2")).join(", ") }

// While it has a dot, the Online menu tab can't be clicked by that name.
pub fn show_menu(tab: BrowserTab) { tab.click(css(".screens [role=tab]", text: "Online menu")) }

pub fn has_dot(tab: BrowserTab) -> Bool { tab.is_visible(css(".screens [role=tab] .dot")) }

// The sentence that says whether each copy is current.
pub fn notices(tab: BrowserTab) -> List<Text> { tab.texts(css("#copies :is(h3, .status)")) }

pub data Copies { copied_html: Text, web_page: Text, csv: Text }

// Goes to the menu, and makes every copy but the printout.
pub fn make_copies(tab: BrowserTab) -> Copies {
  earlier = tab.downloads().size
  show_menu(tab)
  for step in ["Copy HTML", "Web page", "CSV"] { tab.click(step) }
  wait(2s)  // A browser only begins so many downloads at once.
  [web_page, csv] = tab.downloads()[earlier..] else panic("two files were downloaded")
  Copies { copied_html: tab.copied() else "", web_page: web_page.text(), csv: csv.text() }
}

pub fn texts_on_paper(tab: BrowserTab, target: Str) -> List<Text> {
  tab.set_printing(true)
  texts = tab.texts(target)
  tab.set_printing(false)
  texts
}
