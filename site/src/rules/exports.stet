// Writes the menu's table for a web site or a spreadsheet.
import csv
import markup
import ./menu { Dish, Menu, fine_print }

const style: Html = embed "export_style.html"

// Every mark is written out in words, so nothing is lost if a site builder drops the styles.
pub fn html_table(menu: Menu, date: Str) -> Html {
  var headings = List<Html>(), small_print = List<Html>()
  for allergen in menu.allergens { headings.push("<th scope='col'>{allergen.title}</th>") }
  for sentence in fine_print { small_print.push("<p>{sentence}</p>\n") }

  """
    {style}<div class="allergen-table">
    <table>
    <caption>{menu.title()}</caption>
    <thead><tr><th scope='col'>Dish</th>{headings}</tr></thead>
    <tbody>
    {menu.dishes.map(dish => html_row(dish))}</tbody>
    </table>
    {small_print}<p>Updated {date}.</p>
    </div>
    """
}

fn html_row(dish: Dish) -> Html {
  var notes = List<Html>(), cells = List<Html>()
  for note in dish.notes() { notes.push("<br><small>{note}</small>") }
  for entry in dish.entries {
    cells.push("<td class='{entry.finding.mark().name}'>{entry.text()}</td>")
  }

  "<tr><th scope='row'>{dish.name}{notes}</th>{cells}</tr>\n"
}

pub fn html_page(menu: Menu, date: Str) -> Html {
  """
    <!doctype html>
    <html lang="en">
    <meta charset="utf-8">
    <meta name="viewport" content="width=device-width, initial-scale=1">
    <title>{menu.title()}</title>
    <body style="font-family: system-ui, sans-serif; margin: 1rem">
    {html_table(menu, date)}
    </body>
    </html>
    """
}

pub fn csv_table(menu: Menu) -> Text {
  var out = csv.Writer.for_people(',')
  out.write_row([Text("Dish")] + menu.allergens.map(allergen => Text(allergen.title)) + ["Notes"])
  for dish in menu.dishes {
    out.write_row([dish.name] + dish.entries.map(entry => entry.text()) + [dish.notes().join(" ")])
  }

  out.take_text()
}
