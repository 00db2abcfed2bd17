import test_tabs { BrowserTab, wait }
import ./page { marks, newest_toast, open_with, saved, type_mark }
import ./rules/allergens { Mark }
import ./rules/builders { toast_kitchen }
import ./screens { Screen }

with test_tabs

const reason =
  "Undo and Redo don't cover a supplier change that isn't saved. Save or discard it first."

test "Ctrl+Z after a slip in a supplier change doesn't take back an earlier mark" {
  tab = open_with(toast_kitchen())
  type_mark(tab, "Bread", "Milk", "c")
  for step in ["Switching supplier? See which dishes change", "Sesame: Absent"] { tab.click(step) }
  tab.press("ctrl+z")
  expect tab.attribute("Sesame: Absent", "aria-pressed") == "true"
  tab.click("Matrix")
  expect marks(tab, "#recipes", "Toast") == "C -"
  expect newest_toast(tab) == reason

  for step in ["Supplier change", "Discard"] { tab.click(step) }
  tab.press("ctrl+z")
  expect newest_toast(tab) == "Undone. Bread is now absent for milk."
}

fn milk(tab: BrowserTab) -> Mark {
  kitchen = saved(tab)
  kitchen.items[kitchen.all(:ingredient)[0]].label.mark(:milk)
}

test "on every screen, Undo and Redo say what they changed, or change nothing and say why" {
  set_time_limit(120s)
  has_draft = each(false, true)
  tab = open_with(toast_kitchen())
  type_mark(tab, "Bread", "Milk", "c")
  for step in ["Milk: May contain", "Undo"] { tab.click(step) }
  if has_draft { tab.click("Switching supplier? See which dishes change") }
  draft = tab.stored(:local, "supplier change")

  for screen in Screen.all {
    tab.click(screen.title)
    for (way, mark, news) in [
      ("ctrl+z", Mark.absent, "Undone. Bread is now absent for milk."),
      ("Redo", :contains, "Redone. Bread now contains milk."),
      ("ctrl+shift+z", :may_contain, "Redone. Bread may now contain milk."),
      ("Undo", :contains, "Undone. Bread now contains milk."),
    ] {
      wait(1m)  // The last toast goes.
      if way.starts_with("ctrl") { tab.press(way) } else { tab.click(way) }
      expected = if has_draft and screen == :supplier {
        (Mark.contains, reason)
      } else {
        (mark, news)
      }

      expect (milk(tab), newest_toast(tab)[..]) == expected
      expect tab.stored(:local, "supplier change") == draft
    }
  }
}
