import test_tabs { BrowserTab, css, open_tab }
import ../page { click_cell }

with test_tabs

fn tab_to(tab: BrowserTab, region: Str, key: Str = "tab") {
  for _ in 0..20 {
    if tab.count(css("{region}:focus-within")) > 0 { return }
    tab.press(key)
  }

  panic("the keys never got there")
}

test "Tab goes from a dish's name to its recipe" {
  tab = open_tab("/")
  click_cell(tab, "#recipes", "Beet salad", "Name")
  tab_to(tab, "#inspector")
  expect tab.texts(css("#inspector h2")) == ["Beet salad"]
}

test "whatever is selected stays selected, all the way to the panel and back" {
  set_time_limit(120s)
  tab = open_tab("/")
  for (rows, grid, name, heading) in [
    ("Dishes", "#recipes", "Caesar salad", "Milk"),
    ("Sauces and preps", "#recipes", "Batter", "Name"),
    ("Shared equipment", "#recipes", "Griddle", "Fish"),
    ("Dishes", "#ingredients", "Beets", "Soy"),
  ] {
    tab.click(rows)
    click_cell(tab, grid, name, heading)
    shown = tab.texts(css("#inspector"))
    tab_to(tab, "#inspector")
    expect tab.texts(css("#inspector")) == shown
    tab_to(tab, ".screens", "shift+tab")
    expect tab.texts(css("#inspector")) == shown
  }
}

test "the arrows select in a grid that Tab has reached, and so does Enter" {
  tab = open_tab("/")
  click_cell(tab, "#recipes", "Beet salad", "Name")
  tab_to(tab, "#ingredients")
  (key, name) = each(("down", "Beef"), ("enter", "Anchovies"))
  tab.press(key)
  expect tab.texts(css("#inspector h2")) == [name]
}
