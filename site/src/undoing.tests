import test_tabs { BrowserTab, css }
import ./page { marks, open_with, type_mark }
import ./rules/builders { toast_kitchen }

with test_tabs

const reason =
  "Undo and Redo don't cover a supplier change that isn't saved. Save or discard it first."

fn newest_toast(tab: BrowserTab) -> Text { tab.texts(css("[data-kind]")).last() else "" }

test "Ctrl+Z after a slip in a supplier change doesn't take back an earlier mark" {
  tab = open_with(toast_kitchen())
  type_mark(tab, "Bread", "Milk", "c")
  for step in ["Switching supplier? See which dishes change", "Sesame: Absent"] { tab.click(step) }
  tab.press("ctrl+z")
  expect tab.attribute("Sesame: Absent", "aria-pressed") == "true"
  tab.click("Matrix")
  expect marks(tab, "#recipes", "Toast") == "C -"
  expect newest_toast(tab) == reason

  for step in ["Supplier change", "Discard"] { tab.click(step) }
  tab.press("ctrl+z")
  expect newest_toast(tab) == "Undone. Bread is now absent for milk."
}
