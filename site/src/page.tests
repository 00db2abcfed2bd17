// Helpers for the page's tests.
import json
import test_tabs { BrowserTab, css, open_blank_tab }
import ./rules/kitchen { Kitchen }
import ./store

pub fn open_with(kitchen: Kitchen) -> BrowserTab {
  tab = open_blank_tab()
  tab.store(:local, "kitchen", json.encode(kitchen))
  tab.visit("/")
  tab
}

// Opens the sample in a window of this size.
pub fn open_on(width: Int, height: Int, is_touch: Bool = false) -> BrowserTab {
  tab = open_blank_tab()
  if is_touch { tab.add_touch_screen() }
  tab.resize(width, height)
  tab.visit("/")
  tab
}

// The sample isn't saved until it's changed.
pub fn saved(tab: BrowserTab) -> Kitchen {
  json.decode<Kitchen>(tab.stored(:local, "kitchen") else return store.sample_kitchen)
}

// The table's row whose first cell has this name.
pub fn row(within: Str, name: Str) -> Text { "{within} tr:has([data-name=\"{name}\"])" }

// A row's marks in the order of its columns, as C, M, U, or a dash for absent. A question mark adds
// "partly unknown", a star adds "can be left off", and a tilde adds "can be swapped".
pub fn marks(tab: BrowserTab, within: Str, name: Str) -> Text {
  tab.texts(css("{row(within, name)} .cell-mark")).map(shorten).join(" ")
}

fn shorten(text: Text) -> Text {
  var short = text
    .replace(", can be left off", "*")
    .replace(", can be swapped", "~")
    .replace(", and partly unknown", "?")
  for (word, letter) in [
    ("Contains", "C"), ("May contain", "M"), ("Unknown", "U"), ("Absent", "-"),
  ] {
    short = short.replace(word, letter)
  }

  short
}

// A row's cell, in the column with this heading.
pub fn cell(tab: BrowserTab, within: Str, name: Str, heading: Str) -> Text {
  column =
    tab.texts(css("{within} thead th")).find(heading) else panic("no column has that heading")
  css("{row(within, name)} > :nth-child({column + 1})")
}

pub fn click_cell(tab: BrowserTab, within: Str, name: Str, heading: Str) {
  tab.click(cell(tab, within, name, heading))
}

// Types over an ingredient's cell, as in a spreadsheet.
pub fn type_mark(tab: BrowserTab, ingredient: Str, heading: Str, text: Str) {
  tab.type("Find an ingredient", ingredient)
  click_cell(tab, "#ingredients", ingredient, heading)
  for letter in text.chars {
    tab.press(if letter == ' ' { "space" } else { "{letter}" })
  }

  tab.press("enter")
}

pub fn add_item(tab: BrowserTab, kind: Str, name: Str) {
  tab.click("Add {kind}")
  tab.type(css("#new-name"), name)
  tab.press("enter")
}

// Adds what has that name to the recipe that's open, or else a new ingredient.
pub fn add_part(tab: BrowserTab, name: Str) {
  tab.type("Add to the recipe", name)
  tab.press("enter")
}

// This leaves out the button that dismisses it.
pub fn newest_toast(tab: BrowserTab) -> Text {
  tab.texts(css("[data-kind]")).first()?.replace(" ×", "") else ""
}

// The name at the top of the panel.
pub fn panel(tab: BrowserTab) -> Text { tab.texts(css("#inspector h2")).join(", ") }
