// The sample's made-up labels never reach a guest without the warning.
import random
import test_tabs { BrowserTab, css, open_tab }
import ./page {
  add_item, has_dot, make_copies, marks, open_backup, rename_restaurant, saved, show_menu,
  texts_on_paper, type_mark,
}

with test_tabs

test "renaming the sample doesn't pass its labels off as the cook's" {
  tab = open_tab("/")
  rename_restaurant(tab, "Ada's")
  expect tab.has_text(css(".bar"), "made-up labels")
  for step in ["Online menu", "Copy HTML"] { tab.click(step) }
  expect (tab.copied() else "").contains("made-up labels")
}

const places: List<Text> = ["page", "menu", "copied HTML", "web page", "CSV", "printout"]

// Makes every copy, and says where the warning is.
fn warned_in(tab: BrowserTab) -> List<Text> {
  made = make_copies(tab)
  tab.click("Print")
  texts = tab.texts(css(".bar, .menu-card"))
    + [made.copied_html, made.web_page, made.csv]
    + texts_on_paper(tab, css(".menu-card"))
  tab.click("Matrix")
  places.filter(
    place => texts[places.find(place) else panic("it's listed")].contains("made-up labels")
  )
}

type Detour = rename | edit_a_mark | add_a_dish | reload | restore_a_backup | leave_and_undo

fn go_on(tab: BrowserTab, detour: Detour) {
  match detour {
    :rename => rename_restaurant(tab, "Ada's")
    :edit_a_mark => type_mark(tab, "Beef", "Soy", "m")
    :add_a_dish => add_item(tab, "dish", "Soup")
    :reload => tab.reload()
    :restore_a_backup => {
      for step in ["Settings", "Download a backup"] { tab.click(step) }
      start_empty(tab)
      open_backup(tab, tab.downloads().last()?.body else [])
    }
    :leave_and_undo => {
      tab.click("Settings")
      start_empty(tab)
      tab.click("Undo")
    }
  }
}

fn start_empty(tab: BrowserTab) {
  tab.click("Start empty")
  if tab.is_visible("Replace") { tab.click("Replace") }
}

test "the warning is everywhere that the sample's labels are, whatever is done to the kitchen" {
  set_time_limit(120s)
  var dice = random.new(each(0..2)), detours = List<Detour>()
  detours.extend(Detour.all)
  dice.shuffle(edit detours)
  tab = open_tab("/")
  for detour in detours {
    go_on(tab, detour)
    expect warned_in(tab) == places
  }
}

test "every screen that's printed has the warning, once" {
  tab = open_tab("/")
  for screen in ["Online menu", "Supplier change", "A guest asks", "Matrix"] {
    tab.click(screen)
    expect texts_on_paper(tab, css("p")).count(text => text.contains("made-up labels")) == 1
  }
}

test "a kitchen of the cook's own has no warning, even under the sample's name" {
  tab = open_tab("/")
  tab.click("Start your own")
  rename_restaurant(tab, "The Copper Pot")
  add_item(tab, "dish", "Soup")
  expect warned_in(tab).is_empty()
  tab.reload()
  expect warned_in(tab).is_empty()
}

test "keeping the recipes drops the warning and the sample's labels, in one step" {
  set_time_limit(120s)
  tab = open_tab("/")
  rename_restaurant(tab, "Ada's")
  add_item(tab, "ingredient", "Salt")
  tab.click("I've read the label: the rest are absent")
  tab.reload()
  expect warned_in(tab) == places
  before = saved(tab)

  tab.click("Keep the recipes")
  expect not tab.has_text(css("body"), "made-up labels")
  expect tab.texts(css("#recipes .cell-mark")) == List.filled(90, Text("Unknown"))
  tab.type("Find an ingredient", "Salt")
  expect marks(tab, "#ingredients", "Salt") == "- - - - - - - - -"
  expect has_dot(tab)
  show_menu(tab)
  expect tab.count(css(".stale p", text: "It has the sample's warning, which is gone now.")) == 3

  tab.click("Undo")
  expect tab.is_visible("Undone. The sample's warning is back. Changed 417 marks for 30 items.")
  expect saved(tab) == before and tab.is_disabled("Undo")
  expect tab.count(css(".stale")) == 0 and warned_in(tab) == places

  tab.click("Redo")
  tab.reload()
  expect warned_in(tab).is_empty()
}

test "a made-up label that was copied into a supplier change goes with the warning" {
  set_time_limit(120s)
  way = each("kept", "redone")
  tab = open_tab("/")
  if way == "redone" {
    for step in ["Keep the recipes", "Undo"] { tab.click(step) }
  }

  for step in ["Supplier change", "Beef", "Copy the old label", "Matrix"] { tab.click(step) }

  // This label is the cook's own, so it stays.
  for step in ["Supplier change", "Rice"] { tab.click(step) }
  tab.click(css("[aria-label='New label for Rice'] [aria-label='Milk: Absent']"))
  tab.click("Matrix")
  tab.click(if way == "redone" { "Redo" } else { "Keep the recipes" })
  for step in ["Supplier change", "Save the change", "Matrix"] { tab.click(step) }
  expect marks(tab, "#ingredients", "Beef") == "U U U U U U U U U"
  tab.type("Find an ingredient", "Rice")
  expect marks(tab, "#ingredients", "Rice") == "- U U U U U U U U"
}
