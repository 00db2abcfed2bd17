import codec
import html
import sha256
import ./builders { cook, stock }
import ./drawn { all_kitchens, drawn_with_namesakes }
import ./kitchen { Kitchen }
import ./matrix
import ./model { Table, TableRow, expect_menu_of }

fn one_dish(name: Str) -> Menu {
  var kitchen = Kitchen()
  kitchen.track([:milk, :fish, :soy])
  (toast, cheese) =
    (stock(edit kitchen, "Toast", :absent), stock(edit kitchen, "Brie <aged>", :absent))
  kitchen.set_mark(cheese, :milk, :contains)
  kitchen.set_mark(toast, :soy, :unknown)
  _ = cook(edit kitchen, :dish, name, [toast], garnishes: [cheese])
  menu.menu_of(kitchen, matrix.rows_of(kitchen, :dish))
}

test "the HTML has each mark under its heading, and names can't become markup" {
  page = html_page(one_dish("<b>Toast</b> & co"), "today").text()
  expect page.contains(
    "Dish</th><th scope='col'>Milk</th><th scope='col'>Fish</th><th scope='col'>Soy</th></tr>"
  )
  expect page.contains(
    "&lt;b&gt;Toast&lt;/b&gt; &amp; co<br><small>* To avoid milk, leave off Brie &lt;aged&gt;.</small>"
  )
  expect page.contains(
    "<td class='contains'>Contains*</td><td class='absent'>Absent</td><td class='unknown'>Unknown</td></tr>"
  )
}

test "the CSV has the same marks, and a name can't become a formula" {
  rows = csv.rows(csv_table(one_dish("=Toast, hot")), ',')
  expect rows[0] == ["Dish", "Milk", "Fish", "Soy", "Notes"]
  expect rows[1]
    == ["'=Toast, hot", "Contains*", "Absent", "Unknown", "* To avoid milk, leave off Brie <aged>."]
}

fn read_html(source: Str) -> Table {
  var table = Table {}, inside = ""
  for token in html.tokens(source) {
    match token {
      :start(tag) => {
        inside = tag.get("scope") else tag.name
        if inside == "col" { table.headings.push("") }
        if inside == "row" { table.rows.push(TableRow {}) }
        if inside == "td" { table.rows[table.rows.size - 1].cells.push("") }
        if inside == "small" { table.rows[table.rows.size - 1].notes.push("") }
      }
      :text(text) => match inside {
        "col" => add_to_last(edit table.headings, text)
        "row" => table.rows[table.rows.size - 1].name.add(text)
        "td" => add_to_last(edit table.rows[table.rows.size - 1].cells, text)
        "small" => add_to_last(edit table.rows[table.rows.size - 1].notes, text)
        else => {}
      }
      else => inside = ""
    }
  }

  expect table.headings.remove(0) == "Dish"
  table
}

fn add_to_last(edit texts: List<Text>, more: Str) { texts[texts.size - 1].add(more) }

fn read_csv(source: Str) -> Table {
  lines = csv.rows(source, ',')
  rows = lines[1..].map(line => TableRow {
    name: csv.unescape_formula(line[0]),
    cells: line[1..line.size - 1],
    notes: line[line.size - 1].split('*').list()[1..].map(note => csv.unescape_formula(note)),
  })

  Table { headings: lines[0][1..lines[0].size - 1], rows }
}

test "each export reads back as the model's marks and suggestions" (seed: u64) {
  kitchen = each(all_kitchens(seed))
  exported = menu.menu_of(kitchen, matrix.rows_of(kitchen, :dish))
  expect_menu_of(kitchen, read_html(html_table(exported, "today").text()))
  expect_menu_of(kitchen, read_html(html_page(exported, "today").text()))
  expect_menu_of(kitchen, read_csv(csv_table(exported)))
}

test "a sample's CSV has the warning on top, and then the same table" {
  own = one_dish("Toast")
  rows = csv.rows(csv_table(Menu { ..own, is_sample: true }), ',')
  expect rows[0] == [sample_warning, "", "", "", ""] and rows[1..] == csv.rows(csv_table(own), ',')
}

test "the HTML says whose table it is, what its marks mean and when it was made" {
  source = html_table(Menu { ..one_dish("Toast"), restaurant: "Ada & Bo" }, "May 4").text()
  words = html.unescape(source)
  expect words.contains("<caption>Allergens at Ada & Bo</caption>")
  expect fine_print.all(sentence => words.contains(sentence)) and words.contains("Updated May 4.")
}

// The digest is from the last version that had no stand-ins. If a note were worded or ordered
// differently, every copy that has it would go out of date.
test "kitchens with no stand-ins have the marks and notes that they had before there were any" {
  set_time_limit(120s)
  var sheets = ""
  for seed in 0..300 {
    kitchen = drawn_with_namesakes(u64(seed))
    sheets += csv_table(menu.menu_of(kitchen, matrix.rows_of(kitchen, :dish)))
  }

  expect codec.hex(sha256.sha256(sheets))
    == "558cb89e746a706e4fc60ccc374948c3518af67a0d32b2a9772a31408a3bec5d"
}
