import test_tabs { css }
import ./page { open_with, type_mark }
import ./rules/builders { toast_kitchen }

with test_tabs

const menu_tab = ".screens [role=tab]:nth-child(2)"

test "downloading the CSV doesn't clear the warning about the site's table" {
  tab = open_with(toast_kitchen())
  for step in ["Online menu", "Web page", "Matrix"] { tab.click(step) }
  type_mark(tab, "Bread", "Milk", "c")
  for step in [css(menu_tab), "CSV"] { tab.click(step) }
  expect tab.texts(css(".stale dl > div")) == ["Toast Milk was absent, contains"]
  expect tab.count(css(".dot")) == 1
}
