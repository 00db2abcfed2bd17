// A press that leaves a field ends the edit there, and still acts on what it was pressed on.
import test_tabs { BrowserTab, css }
import ./page { cell, click_cell, marks, open_on, panel, saved }
import ./rules/sample { named }
import ./store

with test_tabs

fn open_for(is_touch: Bool) -> BrowserTab {
  if is_touch { open_on(1180, 820, is_touch: true) } else { open_on(1400, 900) }
}

// A hand slips by a pixel while the button is down, and doesn't follow a target that moves.
fn press(tab: BrowserTab, target: Str, is_touch: Bool = false) {
  if is_touch { return tab.tap(target) }
  tab.hover(target)
  box = tab.bounding_box(target)
  tab.pointer_down()
  tab.point_at(css("html"), box.x + box.width / 2.0 + 1.0, box.y + box.height / 2.0)
  tab.pointer_up()
}

fn type_name(tab: BrowserTab, within: Str, old_name: Str, new_name: Str) {
  click_cell(tab, within, old_name, if within == "#recipes" { "Name" } else { "Ingredient" })
  tab.type(css("#item-name"), new_name)
}

test "a click in the lower grid that ends a rename selects just that cell" {
  tab = open_on(1400, 900)
  type_name(tab, "#ingredients", "Beef", "Ground beef")
  press(tab, cell(tab, "#ingredients", "Brioche bun", "Milk"))
  expect panel(tab) == "Brioche bun" and tab.count(css("#ingredients [aria-selected=true]")) == 1

  for key in ["m", "enter"] { tab.press(key) }
  var expected = copy store.sample_kitchen
  expected.rename(named(expected, "Beef"), "Ground beef")
  expected.set_mark(named(expected, "Brioche bun"), :milk, :may_contain)
  expect saved(tab) == expected and marks(tab, "#recipes", "Roast chicken").starts_with("C*")
}

test "a click in the upper grid that ends a rename opens that dish" {
  tab = open_on(1400, 900)
  type_name(tab, "#recipes", "Basket of fries", "Shoestring fries")
  press(tab, cell(tab, "#recipes", "Caesar salad", "Name"))
  expect panel(tab) == "Caesar salad" and saved(tab).find(:dish, "Shoestring fries") is not none
}

test "a click or a tap in the panel that ends a rename is acted on, and each is one Undo" {
  is_touch = each(false, true)
  tab = open_for(is_touch)
  (butter, sorbet) = ("Butter, unsalted, European style", "Summer berry sorbet with lemon zest")
  type_name(tab, "#ingredients", "Butter", butter)
  press(tab, "Peanuts: Contains", is_touch)
  expect panel(tab) == butter and marks(tab, "#ingredients", butter) == "C - - - - C - - -"
  expect marks(tab, "#recipes", "Roast chicken") == "C* - - - - C* - - -"

  type_name(tab, "#recipes", "Berry sorbet", sorbet)
  press(tab, "On the menu", is_touch)
  expect panel(tab) == sorbet and not tab.is_checked("On the menu")

  tab.click("Undo")
  expect panel(tab) == sorbet and tab.is_checked("On the menu")
  for _ in 0..3 { tab.click("Undo") }
  expect saved(tab) == store.sample_kitchen
}
