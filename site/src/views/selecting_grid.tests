import test_tabs { BrowserTab, css, open_tab }
import ../page { click_cell }

with test_tabs

fn tab_to(tab: BrowserTab, region: Str, key: Str = "tab") {
  for _ in 0..20 {
    if tab.count(css("{region}:focus-within")) > 0 { return }
    tab.press(key)
  }

  panic("the keys never got there")
}

test "Tab goes from a dish's name to its recipe" {
  tab = open_tab("/")
  click_cell(tab, "#recipes", "Beet salad", "Name")
  tab_to(tab, "#inspector")
  expect tab.texts(css("#inspector h2")) == ["Beet salad"]
}
