import ./builders { cook, stock }
import ./kitchen { Kitchen }
import ./matrix

fn one_dish(name: Str) -> Menu {
  var kitchen = Kitchen()
  kitchen.track([:milk, :fish, :soy])
  (toast, cheese) =
    (stock(edit kitchen, "Toast", :absent), stock(edit kitchen, "Brie <aged>", :absent))
  kitchen.set_mark(cheese, :milk, :contains)
  kitchen.set_mark(toast, :soy, :unknown)
  _ = cook(edit kitchen, :dish, name, [toast], garnishes: [cheese])
  menu.menu_of(kitchen, matrix.rows_of(kitchen, :dish))
}

test "the HTML has each mark under its heading, and names can't become markup" {
  html = html_page(one_dish("<b>Toast</b> & co"), "today").text()
  expect html.contains(
    "Dish</th><th scope='col'>Milk</th><th scope='col'>Fish</th><th scope='col'>Soy</th></tr>"
  )
  expect html.contains(
    "&lt;b&gt;Toast&lt;/b&gt; &amp; co<br><small>* To avoid milk, leave off Brie &lt;aged&gt;.</small>"
  )
  expect html.contains(
    "<td class='contains'>Contains*</td><td class='absent'>Absent</td><td class='unknown'>Unknown</td></tr>"
  )
}

test "the CSV has the same marks, and a name can't become a formula" {
  rows = csv.rows(csv_table(one_dish("=Toast, hot")), ',')
  expect rows[0] == ["Dish", "Milk", "Fish", "Soy", "Notes"]
  expect rows[1]
    == ["'=Toast, hot", "Contains*", "Absent", "Unknown", "* To avoid milk, leave off Brie <aged>."]
}
