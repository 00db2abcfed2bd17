// Writes the menu's table for a web site or a spreadsheet.
import csv
import markup
import ./allergens { Allergen }
import ./menu { Dish, Entry, Menu, fine_print, sample_warning, wording }

const style: Html = embed "export_style.html"

// This is only for a page of our own. In the table, it would turn the paper of a whole site.
const page_style: Html = "<style>@page \{ size: landscape; margin: 1cm }</style>"

// Every mark is written out in words, so nothing is lost if a site builder drops the styles.
pub fn html_table(menu: Menu, date: Str) -> Html {
  claim result.text().contains(html_grid(menu).text())
  claim if menu.is_sample { result.text().contains(sample_warning) }

  // It's inside the table, in case that's all that a site builder keeps.
  warning: Html = if menu.is_sample { "<br><strong>{sample_warning}</strong>" } else { "" }
  var small_print = List<Html>()
  for sentence in fine_print { small_print.push("<p>{sentence}</p>\n") }

  """
    {style}<div class="allergen-table">
    <table>
    <caption>{menu.title()}{warning}</caption>
    {html_grid(menu)}
    </table>
    {small_print}<p>Updated {date}.</p>
    </div>
    """
}

fn html_grid(menu: Menu) -> Html {
  // There's a heading for each allergen and a row for each dish, in order, and no others.
  claim result.text()
    == "<thead><tr><th scope='col'>Dish</th>"
      + in_turn(menu.allergens.map(html_heading))
      + "</tr></thead>\n<tbody>\n"
      + in_turn(menu.dishes.map(html_row))
      + "</tbody>"

  """
    <thead><tr><th scope='col'>Dish</th>{joined(menu.allergens.map(html_heading))}</tr></thead>
    <tbody>
    {joined(menu.dishes.map(html_row))}</tbody>
    """
}

fn html_heading(allergen: Allergen) -> Html {
  claim result.text() == "<th scope='col'>" + allergen.title + "</th>"

  "<th scope='col'>{allergen.title}</th>"
}

fn html_row(dish: Dish) -> Html {
  claim result.text()
    == "<tr><th scope='row'>"
      + escaped(dish.name).text()
      + in_turn(dish.notes().map(html_note))
      + "</th>"
      + in_turn(dish.entries.map(html_cell))
      + "</tr>\n"

  (notes, cells) = (dish.notes().map(html_note), dish.entries.map(html_cell))
  "<tr><th scope='row'>{escaped(dish.name)}{joined(notes)}</th>{joined(cells)}</tr>\n"
}

fn html_note(note: Text) -> Html {
  claim result.text() == "<br><small>" + escaped(note).text() + "</small>"

  "<br><small>{escaped(note)}</small>"
}

fn html_cell(entry: Entry) -> Html {
  claim result.text() == "<td class='" + entry.finding.mark().name + "'>" + wording(entry) + "</td>"

  "<td class='{entry.finding.mark().name}'>{entry.text()}</td>"
}

fn escaped(text: Str) -> Html { "{text}" }

fn joined(pieces: List<Html>) -> Html {
  claim result.text() == in_turn(pieces)

  "{pieces}"
}

spec fn in_turn(pieces: [Html]) -> [u8] { pieces.flat_map(piece => piece.text().bytes) }

pub fn html_page(menu: Menu, date: Str) -> Html {
  claim result.text().contains(html_table(menu, date).text())

  """
    <!doctype html>
    <html lang="en">
    <meta charset="utf-8">
    <meta name="viewport" content="width=device-width, initial-scale=1">
    <title>{menu.title()}</title>
    {page_style}
    <body style="font-family: system-ui, sans-serif; margin: 1rem">
    {html_table(menu, date)}
    </body>
    </html>
    """
}

pub fn csv_table(menu: Menu) -> Text {
  var out = csv.Writer.for_people(',')
  for row in csv_sheet(menu) { out.write_row(row) }
  out.take_text()
}

fn csv_sheet(menu: Menu) -> List<List<Text>> {
  claim if menu.is_sample { result[0][0] == sample_warning }
  claim result[(if menu.is_sample { 1 } else { 0 })..] == csv_rows(menu)

  rows = csv_rows(menu)
  if not menu.is_sample { return rows }

  // Some programs need every row to be as long as the headings.
  [[Text(sample_warning)] + List.filled(menu.allergens.size + 1, Text(""))] + rows
}

fn csv_rows(menu: Menu) -> List<List<Text>> {
  claim result.size == menu.dishes.size + 1
  claim every at, allergen in menu.allergens { result[0][at + 1] == allergen.title }
  claim every i, dish in menu.dishes {
    row = result[i + 1]
    row.size == dish.entries.size + 2
      and row[0] == dish.name
      and every at, entry in dish.entries { row[at + 1] == wording(entry) }
      and row[row.size - 1] == dish.notes().join(" ")
  }

  headings = [Text("Dish")] + menu.allergens.map(allergen => Text(allergen.title)) + ["Notes"]
  [headings] + menu.dishes.map(
    dish => [dish.name] + dish.entries.map(entry => entry.text()) + [dish.notes().join(" ")]
  )
}
