// A press that takes the focus from a field ends the edit there, and still acts on what it was
// pressed on.
import test_tabs { BrowserTab, css }
import ./page { add_item, cell, click_cell, marks, newest_toast, open_on, panel, saved }
import ./rules/allergens { Allergen }
import ./rules/kitchen { Kitchen }
import ./rules/sample { named }
import ./store

with test_tabs

fn open_for(is_touch: Bool) -> BrowserTab {
  if is_touch { open_on(1180, 820, is_touch: true) } else { open_on(1400, 900) }
}

// A hand slips by a pixel while the button is down, and doesn't follow a target that moves.
fn press(tab: BrowserTab, target: Str, is_touch: Bool = false) {
  if is_touch { return tab.tap(target) }
  tab.hover(target)
  box = tab.bounding_box(target)
  tab.pointer_down()
  tab.point_at(css("html"), box.x + box.width / 2.0 + 1.0, box.y + box.height / 2.0)
  tab.pointer_up()
}

fn type_name(tab: BrowserTab, within: Str, old_name: Str, new_name: Str) {
  click_cell(tab, within, old_name, if within == "#recipes" { "Name" } else { "Ingredient" })
  tab.type(css("#item-name"), new_name)
}

test "a click in the lower grid that ends a rename selects just that cell" {
  tab = open_on(1400, 900)
  type_name(tab, "#ingredients", "Beef", "Ground beef")
  press(tab, cell(tab, "#ingredients", "Brioche bun", "Milk"))
  expect panel(tab) == "Brioche bun" and tab.count(css("#ingredients [aria-selected=true]")) == 1

  for key in ["m", "enter"] { tab.press(key) }
  var expected = copy store.sample_kitchen
  expected.rename(named(expected, "Beef"), "Ground beef")
  expected.set_mark(named(expected, "Brioche bun"), :milk, :may_contain)
  expect saved(tab) == expected and marks(tab, "#recipes", "Roast chicken").starts_with("C*")
}

test "a click in the upper grid that ends a rename opens that dish" {
  tab = open_on(1400, 900)
  type_name(tab, "#recipes", "Basket of fries", "Shoestring fries")
  press(tab, cell(tab, "#recipes", "Caesar salad", "Name"))
  expect panel(tab) == "Caesar salad" and saved(tab).find(:dish, "Shoestring fries") is not none
}

test "a click or a tap in the panel that ends a rename is acted on, and each is one Undo" {
  is_touch = each(false, true)
  tab = open_for(is_touch)
  (butter, sorbet) = ("Butter, unsalted, European style", "Summer berry sorbet with lemon zest")
  type_name(tab, "#ingredients", "Butter", butter)
  press(tab, "Peanuts: Contains", is_touch)
  expect panel(tab) == butter and marks(tab, "#ingredients", butter) == "C - - - - C - - -"
  expect marks(tab, "#recipes", "Roast chicken") == "C* - - - - C* - - -"

  type_name(tab, "#recipes", "Berry sorbet", sorbet)
  press(tab, "On the menu", is_touch)
  expect panel(tab) == sorbet and not tab.is_checked("On the menu")

  tab.click("Undo")
  expect panel(tab) == sorbet and tab.is_checked("On the menu")
  for _ in 0..3 { tab.click("Undo") }
  expect saved(tab) == store.sample_kitchen
}

fn outcome(tab: BrowserTab) -> (Kitchen, Text, List<Text>) {
  shown = tab.texts(css(".has-selection td[aria-selected=true], #inspector .current"))
  (saved(tab), panel(tab), shown + tab.texts(css(".has-selection tr:has(.is-current)")))
}

test "any press does the same whether it ends a rename, or Enter has just done so" {
  set_time_limit(180s)
  is_touch = each(false, true)
  new_name = each("Zucchini and all the rest of a name that takes three lines", "Aa")
  tab = open_for(is_touch)
  lower = ("#ingredients", "Beets")
  upper = ("#recipes", "Beet salad")
  for ((within, old_name), target) in [
    (lower, cell(tab, "#ingredients", "Anchovies", "Ingredient")),
    (lower, cell(tab, "#ingredients", "Berries", "Soy")),
    (lower, cell(tab, "#recipes", "Basket of fries", "Name")),
    (lower, "Eggs: May contain"),
    (lower, css("#users button")),
    (upper, cell(tab, "#recipes", "Basket of fries", "Milk")),
    (upper, cell(tab, "#recipes", "Cheeseburger", "Name")),
    (upper, "Garnish: Walnuts"),
    (upper, "Take out Beets"),
    (upper, "Delete"),
  ] {
    var outcomes = List<(Kitchen, Text, List<Text>)>()
    for presses_enter in [true, false] {
      tab.store(:local, "kitchen", none)
      tab.reload()
      type_name(tab, within, old_name, new_name)
      if presses_enter { tab.press("enter") }
      press(tab, target, is_touch)
      outcomes.push(outcome(tab))
    }

    expect outcomes[0] == outcomes[1]
  }
}

test "a grid's button that ends a rename marks the cells that were selected as it was pressed" {
  is_touch = each(false, true)
  search = each("", "be")
  tab = open_for(is_touch)
  tab.type("Find an ingredient", search)
  click_cell(tab, "#ingredients", "Berries", "Eggs")
  for key in ["shift+up", "shift+up"] { tab.press(key) }
  tab.type(css("#item-name"), "Ground chuck")
  press(tab, css(".fill button", text: "Contains"), is_touch)

  var expected = copy store.sample_kitchen
  for name in ["Beef", "Beets", "Berries"] {
    expected.set_mark(named(expected, name), :eggs, :contains)
  }

  expected.rename(named(expected, "Beef"), "Ground chuck")
  expect saved(tab) == expected
  tab.click("Undo")
  expect saved(tab).find(:ingredient, "Ground chuck") is not none
}

test "a drag that ends a rename selects the block that was dragged out" {
  tab = open_on(1400, 900)
  type_name(tab, "#ingredients", "Beef", "Ground beef")
  (first, last) =
    (cell(tab, "#ingredients", "Brioche bun", "Milk"), cell(tab, "#ingredients", "Cheddar", "Eggs"))
  (from, to) = each((first, last), (last, first))
  tab.drag(from, to)
  tab.click(css(".fill button", text: "Unknown"))

  var expected = copy store.sample_kitchen
  expected.rename(named(expected, "Beef"), "Ground beef")
  for name in ["Brioche bun", "Butter", "Cheddar"] {
    for allergen in [Allergen.milk, :eggs] {
      expected.set_mark(named(expected, name), allergen, :unknown)
    }
  }

  expect saved(tab) == expected
}

test "a block never takes in a row that a rename moves into it" {
  tab = open_on(1400, 900)
  type_name(tab, "#ingredients", each("Anchovies", "Cheddar"), "Bread")
  tab.drag(cell(tab, "#ingredients", "Beets", "Soy"), cell(tab, "#ingredients", "Butter", "Soy"))
  expect not tab.texts(css("tr:has([aria-selected=true]) [data-name]")).has("Bread")
}

test "a cell that's clicked in the renamed row stays selected and in view, even in a search" {
  (search, name) = each(("", "Beef"), ("be", "Beef"), ("be", "Berries"))
  tab = open_on(1400, 900)
  tab.type("Find an ingredient", search)
  type_name(tab, "#ingredients", name, "Wagyu")
  press(tab, cell(tab, "#ingredients", name, "Eggs"))
  wagyu = cell(tab, "#ingredients", "Wagyu", "Eggs")
  expect tab.attribute(wagyu, "aria-selected") == "true" and panel(tab) == "Wagyu"
  expect tab.bounding_box(wagyu).overlaps(tab.bounding_box(css("#ingredients")))
}

test "a new ingredient is selected alone, even if it moves a block's rows" {
  tab = open_on(1400, 900)
  tab.drag(cell(tab, "#ingredients", "Beets", "Soy"), cell(tab, "#ingredients", "Butter", "Eggs"))
  add_item(tab, "ingredient", "Almonds")
  expect tab.texts(css("#ingredients [aria-selected=true]")) == ["Almonds"]
}

// An unknown mark adds a button to the panel, which pushes down what's below it.
test "a press in the panel that ends a typed mark is acted on, after that mark" {
  is_touch = each(false, true)
  tab = open_for(is_touch)
  click_cell(tab, "#ingredients", "Beef", "Milk")
  tab.press("u")
  press(tab, css("#goes-into button"), is_touch)
  expect panel(tab) == "Cheeseburger" and marks(tab, "#ingredients", "Beef") == "U - - - - - - - -"

  click_cell(tab, "#ingredients", "Chili crisp", "Peanuts")
  tab.press("c")
  press(tab, "I've read the label: the rest are absent", is_touch)
  expect marks(tab, "#ingredients", "Chili crisp") == "- - - - - C - C -"

  click_cell(tab, "#ingredients", "Chili crisp", "Milk")
  tab.press("m")
  press(tab, css(".fill button", text: "Contains"), is_touch)
  expect marks(tab, "#ingredients", "Chili crisp") == "C - - - - C - C -"
}

test "a rename is kept when its press ends in no click" {
  tab = open_on(1400, 900)
  type_name(tab, "#ingredients", "Beef", "Ground beef")
  match each("right", "onto a disabled button") {
    "right" => tab.right_click(css("h1"))
    else => {
      tab.hover(css("h1"))
      tab.pointer_down()
      tab.point_at(css(".tools"), 50.0, 15.0)
      tab.pointer_up()
    }
  }

  expect panel(tab) == "Ground beef" and saved(tab).find(:ingredient, "Ground beef") is not none
}

test "a click that ends a refused rename is still acted on, for the ingredient that was open" {
  tab = open_on(1400, 900)
  type_name(tab, "#ingredients", "Beef", "butter")
  press(tab, "Peanuts: Contains")
  expect tab.is_visible("That name is already in use.") and tab.value(css("#item-name")) == "Beef"
  expect marks(tab, "#ingredients", "Beef") == "- - - - - C - - -"
  expect marks(tab, "#recipes", "Cheeseburger") == "C* C~ - M - C C~ - M~"
  expect marks(tab, "#ingredients", "Butter") == "C - - - - - - - -"
}

test "a click on Undo that ends a rename takes back that rename, and not the edit before it" {
  tab = open_on(1400, 900)
  click_cell(tab, "#ingredients", "Berries", "Milk")
  tab.click("Milk: Contains")
  type_name(tab, "#ingredients", "Beef", "Chuck")
  press(tab, "Undo")
  expect newest_toast(tab) == "Undone. Renamed Chuck to Beef."
  expect marks(tab, "#ingredients", "Berries") == "C - - - - - - - -"
}
