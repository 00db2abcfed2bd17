// Pasting a supplier's sheet into the ingredient grid.
import json
import test_tabs { BrowserTab, css, open_tab }
import ../page { click_cell, marks }
import ../rules/allergens { Allergen, Mark }
import ../rules/kitchen { Kitchen }
import ../rules/sample
import ../store { sample_kitchen }

with test_tabs

// Commas stand for the tabs between cells.
fn paste(tab: BrowserTab, rows: [Text]) {
  tab.paste(css("#ingredients table"), rows.join("\n").replace(",", "\t"))
}

// The sample isn't saved until it's changed.
fn saved(tab: BrowserTab) -> Kitchen {
  json.decode<Kitchen>(tab.stored(:local, "kitchen") else return sample_kitchen)
}

test "pasting what's already recorded changes nothing, though the grid has other rows between" {
  tab = open_tab("/")
  click_cell(tab, "#ingredients", "Beef", "Ingredient")
  paste(tab, [
    "Beef,a,a,a,a,a,a,a,a,a",
    "Butter,c,a,a,a,a,a,a,a,a",
    "Cheddar,c,a,a,a,a,a,a,a,a",
    "Chicken,a,a,a,a,a,a,a,a,a",
  ])
  expect marks(tab, "#recipes", "Cheeseburger") == "C* C - M - - C - M"
  expect marks(tab, "#recipes", "Berry sorbet") == "- - - - - - - - -"
  expect saved(tab) == sample_kitchen
}

// Some are neighbors in the grid and some aren't, and they include its first and last rows.
table Food  | title: Str {
  anchovies | "Anchovies"
  beef      | "Beef"
  beets     | "Beets"
  cheddar   | "Cheddar"
  oil       | "Olive oil"
  walnuts   | "Walnuts"
}

type Flaw = stranger | prep | nameless | repeated | bad_word | too_wide

// `flaw` is a bad row, and where it goes among the good ones.
data Sheet { selected: Food, rows: Map<Food, List<Mark>>, is_untidy: Bool, flaw: (Flaw, u8)? }
type Sheets = List<Sheet> where it.size <= 4

fn lines_of(sheet: Sheet, columns: Size) -> List<Text> {
  var lines = sheet.rows.map((food, row) => {
    name = if sheet.is_untidy { ",\n {food.title.upper_ascii()} " } else { Text(food.title) }
    ([name] + row[..min(row.size, columns)].map(mark => Text(mark.title))).join(",")
  })

  (flaw, place) = sheet.flaw else return lines
  lines.insert(Int(place) % (lines.size + 1), match flaw {
    :stranger => "Olive,c"
    :prep => "Aioli,c"
    :nameless => ",c"
    :repeated => "Rice,c\nrice,c"
    :bad_word => "Rice,yes"
    :too_wide => "Rice{",c".repeat(columns + 1)}"
  })

  lines
}

test "any sheet marks just the ingredients that it names, or else changes nothing" (
  sheets: Sheets,
  untracked: Set<Allergen>,
) {
  set_time_limit(120s)
  var expected = copy sample_kitchen
  expected.track(Allergen.all.filter(allergen => allergen == :soy or not untracked.has(allergen)))
  columns = copy expected.tracked
  tab = open_tab("/")
  tab.store(:local, "kitchen", json.encode(expected))
  for sheet in sheets {
    // Only the rows in view are drawn, so a search finds the name, and is sometimes left on.
    tab.type("Find an ingredient", sheet.selected.title)
    click_cell(tab, "#ingredients", sheet.selected.title, "Ingredient")
    if not sheet.is_untidy { tab.type("Find an ingredient", "") }
    paste(tab, lines_of(sheet, columns.size))

    if sheet.flaw is none {
      for food, row in sheet.rows {
        for at in 0..min(row.size, columns.size) {
          expected.set_mark(sample.named(expected, food.title), columns[at], row[at])
        }
      }
    }

    expect saved(tab) == expected
  }
}
