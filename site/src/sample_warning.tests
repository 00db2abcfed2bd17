// The sample's made-up labels never reach a guest without the warning.
import random
import test_tabs { BrowserTab, css, open_tab, wait }
import ./page { add_item, type_mark }

with test_tabs

fn rename(tab: BrowserTab, name: Str) {
  tab.click("Settings")
  tab.type("Restaurant's name", name)
  tab.click("Done")
}

test "renaming the sample doesn't pass its labels off as the cook's" {
  tab = open_tab("/")
  rename(tab, "Ada's")
  expect tab.has_text(css(".bar"), "made-up labels")
  for step in ["Online menu", "Copy HTML"] { tab.click(step) }
  expect (tab.copied() else "").contains("made-up labels")
}

const places: List<Text> = ["page", "menu", "copied HTML", "web page", "CSV", "printout"]

// Makes every copy, and says where the warning is.
fn warned_in(tab: BrowserTab) -> List<Text> {
  tab.click(css(".screens [role=tab]:nth-child(2)"))
  for step in ["Copy HTML", "Web page", "CSV", "Print"] { tab.click(step) }
  wait(2s)  // A browser only begins so many downloads at once.
  [.., html, csv] = tab.downloads() else panic("two files were downloaded")
  var texts = tab.texts(css(".bar, .menu-card")) + [tab.copied() else "", html.text(), csv.text()]
  tab.set_printing(true)
  texts += tab.texts(css(".menu-card"))
  tab.set_printing(false)
  tab.click("Matrix")
  places.filter(
    place => texts[places.find(place) else panic("it's listed")].contains("made-up labels")
  )
}

type Detour = rename | edit_a_mark | add_a_dish | reload | restore_a_backup | leave_and_undo

fn go_on(tab: BrowserTab, detour: Detour) {
  match detour {
    :rename => rename(tab, "Ada's")
    :edit_a_mark => type_mark(tab, "Beef", "Soy", "m")
    :add_a_dish => add_item(tab, "dish", "Soup")
    :reload => tab.reload()
    :restore_a_backup => {
      for step in ["Settings", "Download a backup"] { tab.click(step) }
      start_empty(tab)
      tab.click("Settings")
      tab.add_file("backup.json", "application/json", tab.downloads().last()?.body else [])
      tab.type(css("input[type=file]"), "backup.json")
    }
    :leave_and_undo => {
      tab.click("Settings")
      start_empty(tab)
      tab.click("Undo")
    }
  }
}

fn start_empty(tab: BrowserTab) {
  tab.click("Start empty")
  if tab.is_visible("Replace") { tab.click("Replace") }
}

test "the warning is everywhere that the sample's labels are, whatever is done to the kitchen" {
  set_time_limit(120s)
  var dice = random.new(each(0..2)), detours = List<Detour>()
  detours.extend(Detour.all)
  dice.shuffle(edit detours)
  tab = open_tab("/")
  for detour in detours {
    go_on(tab, detour)
    expect warned_in(tab) == places
  }
}
