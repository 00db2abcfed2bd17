// On a touch screen, a tap selects and a swipe only scrolls.
import random
import test_tabs { BrowserTab, css, wait }
import ../page { cell, marks, open_on, panel, row, saved }
import ../rules/kitchen { Kind }
import ../rules/sample { named }
import ../store

with test_tabs

fn swipe(tab: BrowserTab, from: Str, right: F64 = 0.0, down: F64 = -60.0) {
  tab.finger_down(from, 10.0, 10.0)
  tab.finger_move(from, 10.0 + right, 10.0 + down)
  tab.finger_up()
}

test "on a phone, a swipe scrolls the grid, and the panel's mark goes to what was tapped" {
  tab = open_on(390, 800, is_touch: true)
  tab.scroll_by("Add dish", 0.0, 600.0)
  tab.tap(cell(tab, "#ingredients", "Beef", "Ingredient"))
  wait(1s)
  berries = cell(tab, "#ingredients", "Berries", "Ingredient")
  before = tab.bounding_box(berries).y
  swipe(tab, berries)
  expect tab.bounding_box(berries).y < before and panel(tab) == "Beef"

  tab.tap("Sesame: Contains")
  expect marks(tab, "#ingredients", "Beef") == "- - - - - - - - C"
  expect marks(tab, "#ingredients", "Berries") == "- - - - - - - - -"
  expect marks(tab, "#recipes", "Cheeseburger") == "C* C~ - M - - C~ - C"
}

test "on a tablet, a swipe adds no cell to the one that was tapped, in either grid" {
  tab = open_on(1180, 820, is_touch: true)
  tab.tap(cell(tab, "#ingredients", "Beef", "Milk"))
  swipe(tab, cell(tab, "#ingredients", "Berries", "Crustaceans"))
  tab.tap(css(".fill button", text: "Contains"))
  var expected = copy store.sample_kitchen
  expected.set_mark(named(expected, "Beef"), :milk, :contains)
  expect saved(tab) == expected

  tab.tap(cell(tab, "#recipes", "Beet salad", "Name"))
  swipe(tab, cell(tab, "#recipes", "Cheeseburger", "Name"))
  expect panel(tab) == "Beet salad"
}

test "a mark that's being typed on a tablet is kept when another cell is tapped" {
  tab = open_on(1180, 820, is_touch: true)
  tab.tap(cell(tab, "#ingredients", "Beef", "Milk"))
  tab.press("m")
  tab.tap(cell(tab, "#ingredients", "Berries", "Eggs"))
  expect marks(tab, "#ingredients", "Beef") == "M - - - - - - - -" and panel(tab) == "Berries"
}

// A drag is by the mouse, which a laptop has beside its touch screen, and ends outside the grid.
type Gesture = tap | drag_away | swipe_down | swipe_across

fn selection(tab: BrowserTab) -> (Text, List<Text>, Int, List<Text>) {
  chosen = "td[aria-selected=true]"
  rows = tab.texts(css("tr:has({chosen}) [data-name]"))
  (panel(tab), tab.texts(css("#inspector .current")), tab.count(css(chosen)), rows)
}

test "a tap selects its one cell and a swipe selects nothing, whatever came before" {
  set_time_limit(120s)
  var rng = random.new(each(1, 2, 3))
  tab = open_on(1180, 820, is_touch: true)
  for _ in 0..20 {
    (grid, kind) = if rng.below(2) == 0 {
      ("#recipes", Kind.dish)
    } else {
      ("#ingredients", Kind.ingredient)
    }

    name = store.sample_kitchen.name_of(store.sample_kitchen.all(kind)[rng.below(5)])
    target = css("{row(grid, name)} > :nth-child({1 + rng.below(5)})")
    before = selection(tab)
    match Gesture.all[rng.below(Gesture.all.size)] {
      :tap => {
        tab.tap(target)
        expect panel(tab) == name and tab.attribute(target, "aria-selected") == "true"
        expect tab.count(css("{grid} td[aria-selected=true]")) == 1
        continue
      }
      :drag_away => {
        tab.drag(target, css("h1"))
        continue
      }
      :swipe_down => swipe(tab, target, down: 40.0)
      :swipe_across => swipe(tab, target, right: 90.0, down: 0.0)
    }

    expect selection(tab) == before
  }
}
