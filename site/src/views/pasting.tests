// Pasting a supplier's sheet into the ingredient grid.
import random
import test_tabs { BrowserTab, css, open_tab }
import ../page { click_cell, marks, saved, store_kitchen }
import ../rules/allergens { Allergen, Mark }
import ../rules/sample
import ../store { sample_kitchen }

with test_tabs

// Commas stand for the tabs between cells.
fn paste(tab: BrowserTab, rows: [Text]) {
  tab.paste(css("#ingredients table"), rows.join("\n").replace(",", "\t"))
}

test "pasting what's already recorded changes nothing, though the grid has other rows between" {
  tab = open_tab("/")
  click_cell(tab, "#ingredients", "Beef", "Ingredient")
  paste(tab, [
    "Beef,a,a,a,a,a,a,a,a,a",
    "Butter,c,a,a,a,a,a,a,a,a",
    "Cheddar,c,a,a,a,a,a,a,a,a",
    "Chicken,a,a,a,a,a,a,a,a,a",
  ])
  expect marks(tab, "#recipes", "Cheeseburger") == "C* C~ - M - - C~ - M~"
  expect marks(tab, "#recipes", "Berry sorbet") == "- - - - - - - - -"
  expect saved(tab) == sample_kitchen
}

test "rows go by their names in any order and case, and one Undo takes them all back" {
  tab = open_tab("/")
  click_cell(tab, "#ingredients", "Beef", "Ingredient")
  tab.press("ctrl+down")
  expect tab.has_text(css("#inspector h2"), "Walnuts")
  paste(tab, [" sugar ,a,a,a,a,a,c,a,a,a", "", "BEEF,a,a,a,a,a,a,a,c,a"])
  expect tab.is_visible("Marked 2 ingredients.")
  expect marks(tab, "#ingredients", "Sugar") == "- - - - - C - - -"
  expect marks(tab, "#ingredients", "Walnuts") == "- - - - C M - - -"
  expect marks(tab, "#recipes", "Berry sorbet") == "- - - - - C - - -"
  expect marks(tab, "#recipes", "Chocolate pot") == "C C - - M C - C -"
  expect marks(tab, "#recipes", "Cheeseburger") == "C* C~ - M - - C~ C M~"
  expect marks(tab, "#recipes", "Garlic shrimp") == "- - - C - U* - C U*"
  tab.press("ctrl+up")
  expect marks(tab, "#ingredients", "Beef") == "- - - - - - - C -"

  tab.click("Undo")
  expect saved(tab) == sample_kitchen and tab.is_disabled("Undo")
}

test "a short row reaches an ingredient that the search hides" {
  tab = open_tab("/")
  tab.type("Find an ingredient", "Cod")
  click_cell(tab, "#ingredients", "Cod", "Ingredient")
  paste(tab, ["Berries,,c"])
  expect tab.is_visible("Marked 1 ingredient.")
  expect marks(tab, "#ingredients", "Cod") == "- - C - - - - - -"
  expect marks(tab, "#recipes", "Berry sorbet") == "U C - - - - - - -"
  tab.type("Find an ingredient", "Berries")
  expect marks(tab, "#ingredients", "Berries") == "U C - - - - - - -"
}

test "a bad row changes nothing, and the page says which it is and why" {
  set_time_limit(120s)
  tab = open_tab("/")
  click_cell(tab, "#ingredients", "Beef", "Ingredient")
  for (first, second, why) in [
    ("Beef,c", "Capers,c", "Row 2: Capers isn't an ingredient."),
    ("Beef,c", "Mayonnaise,c", "Row 2: Mayonnaise isn't an ingredient."),
    ("Beef,c", ",c", "Row 2 has marks but no name."),
    ("Butter,c", "butter,a", "Row 2: butter is there twice."),
    (
      "Beef,c",
      "Butter,yes",
      "Row 2: Butter has “yes”, but a mark must be contains, may contain, absent or unknown.",
    ),
    (
      "Beef,c",
      "Butter,c,a,a,a,a,a,a,a,a,a",
      "Row 2: Butter has more marks than the grid has columns.",
    ),
  ] {
    paste(tab, [first, second])
    expect tab.is_visible("Nothing was changed. {why}")
    expect saved(tab) == sample_kitchen and tab.is_disabled("Undo")
  }
}

test "a paste begins at the selected block's left edge, whichever way it was selected" {
  tab = open_tab("/")
  (heading, key) = each(("Ingredient", "shift+right"), ("Milk", "shift+left"))
  click_cell(tab, "#ingredients", "Beef", heading)
  tab.press(key)
  paste(tab, ["Berries,c"])
  expect marks(tab, "#ingredients", "Beef") == "- - - - - - - - -"
  expect marks(tab, "#ingredients", "Berries") == "C - - - - - - - -"
}

test "a paste that begins under an allergen goes by position, whole or not at all" {
  tab = open_tab("/")
  click_cell(tab, "#ingredients", "Beets", "Eggs")
  for refused in ["Beef,c", "c,m\nu,yes", "c\nc,c,c,c,c,c,c,c,c", "c\n".repeat(30)] {
    paste(tab, [refused])
    expect saved(tab) == sample_kitchen
  }

  paste(tab, ["c,m", "u,c"])
  expect marks(tab, "#ingredients", "Beets") == "- C M - - - - - -"
  expect marks(tab, "#ingredients", "Berries") == "- U C - - - - - -"
}

test "the line under the grid doesn't go on reporting an earlier paste" {
  tab = open_tab("/")
  click_cell(tab, "#ingredients", "Beets", "Eggs")
  paste(tab, ["c,m"])
  click_cell(tab, "#ingredients", "Beef", "Ingredient")
  expect tab.is_visible("Changed 2 cells")
  paste(tab, ["Capers,c"])
  expect not tab.is_visible("Changed 2 cells")
}

test "a cell that's being edited takes a paste, even in a block that has a name" {
  tab = open_tab("/")
  click_cell(tab, "#ingredients", "Beef", "Ingredient")
  for key in ["shift+right", "m"] { tab.press(key) }
  tab.paste(css("#ingredients input"), "ay")
  tab.press("enter")
  expect marks(tab, "#ingredients", "Beef") == "M - - - - - - - -"
}

test "the search still takes a paste while a name is selected" {
  tab = open_tab("/")
  click_cell(tab, "#ingredients", "Beef", "Ingredient")
  tab.paste("Find an ingredient", "Cod")
  expect tab.texts(css("#ingredients [data-name]")) == ["Cod"]
}

test "a paste goes by another tab's latest names, but by the columns on this screen" {
  tab = open_tab("/")
  click_cell(tab, "#ingredients", "Beef", "Ingredient")
  var elsewhere = copy sample_kitchen
  (beef, cod) = (sample.named(elsewhere, "Beef"), sample.named(elsewhere, "Cod"))
  elsewhere.rename(beef, "Lamb")
  elsewhere.rename(cod, "Beef")
  elsewhere.track([:soy])
  store_kitchen(tab, elsewhere, is_heard: false)

  paste(tab, ["Beef,c"])
  elsewhere.set_mark(cod, :milk, :contains)
  expect saved(tab) == elsewhere
}

// Some are neighbors in the grid and some aren't, and they include its first and last rows.
table Food  | title: Str {
  anchovies | "Anchovies"
  beef      | "Beef"
  beets     | "Beets"
  cheddar   | "Cheddar"
  oil       | "Olive oil"
  walnuts   | "Walnuts"
}

type Flaw = stranger | prep | nameless | repeated | bad_word | too_wide

// `flaw` is a bad row, and where it goes among the good ones.
data Sheet { selected: Food, rows: Map<Food, List<Mark>>, is_untidy: Bool, flaw: (Flaw, u8)? }

fn draw_sheet(edit dice: random.Rng) -> Sheet {
  var foods = List<Food>(), rows = Map<Food, List<Mark>>()
  foods.extend(Food.all)
  dice.shuffle(edit foods)
  for food in foods[..dice.below(foods.size + 1)] {
    rows[food] = List.filled_by(dice.below(16), _ => Mark.all[dice.below(Mark.all.size)])
  }

  flaw = (Flaw.all[dice.below(Flaw.all.size)], u8(dice.below(256)))
  Sheet {
    selected: Food.all[dice.below(Food.all.size)],
    rows,
    is_untidy: dice.below(2) == 0,
    flaw: if dice.below(2) == 0 { flaw } else { none },
  }
}

fn lines_of(sheet: Sheet, columns: Size) -> List<Text> {
  var lines = sheet.rows.map((food, row) => {
    name = if sheet.is_untidy { ",\n {food.title.upper_ascii()} " } else { Text(food.title) }
    ([name] + row[..min(row.size, columns)].map(mark => Text(mark.title))).join(",")
  })

  (flaw, place) = sheet.flaw else return lines
  lines.insert(Int(place) % (lines.size + 1), match flaw {
    :stranger => "Olive,c"
    :prep => "Aioli,c"
    :nameless => ",c"
    :repeated => "Rice,c\nrice,c"
    :bad_word => "Rice,yes"
    :too_wide => "Rice{",c".repeat(columns + 1)}"
  })

  lines
}

// Opening a tab is slow, so each one takes many sheets.
test "any sheet marks just the ingredients that it names, or else changes nothing" {
  set_time_limit(120s)
  var dice = random.new(each(0..4)), expected = copy sample_kitchen
  expected.track(Allergen.all.filter(allergen => allergen == :soy or dice.below(3) > 0))
  columns = copy expected.tracked
  tab = open_tab("/")
  store_kitchen(tab, expected)
  for _ in 0..25 {
    sheet = draw_sheet(edit dice)

    // Only the rows in view are drawn, so a search finds the name, and is sometimes left on.
    tab.type("Find an ingredient", sheet.selected.title)
    click_cell(tab, "#ingredients", sheet.selected.title, "Ingredient")
    if not sheet.is_untidy { tab.type("Find an ingredient", "") }
    paste(tab, lines_of(sheet, columns.size))

    if sheet.flaw is none {
      for food, row in sheet.rows {
        for at in 0..min(row.size, columns.size) {
          expected.set_mark(sample.named(expected, food.title), columns[at], row[at])
        }
      }
    }

    expect saved(tab) == expected
  }
}
