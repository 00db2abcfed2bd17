// The data table finds a cell by the name of a field, so its rows need a field for each allergen.
import fields
import extra/data_table { Column }
import ../rules/allergens { Allergen }
import ../rules/kitchen { Id }
import ../rules/sheets { read_mark }

pub type MarkText = Text
  where read_mark(it) is not none, "must be contains, may contain, absent or unknown"

pub data GridRow {
  id: Id,
  name: Text,
  milk: MarkText,
  eggs: MarkText,
  fish: MarkText,
  crustaceans: MarkText,
  tree_nuts: MarkText,
  peanuts: MarkText,
  gluten: MarkText,
  soy: MarkText,
  sesame: MarkText,
  mollusks: MarkText,
  mustard: MarkText,
  celery: MarkText,
  sulfites: MarkText,
  lupin: MarkText,
}

pub GridRow is fields.Fields

pub fn GridRow.new(id: Id, name: Str, text: fn(Allergen) -> MarkText) -> GridRow {
  GridRow {
    id,
    name,
    milk: text(:milk),
    eggs: text(:eggs),
    fish: text(:fish),
    crustaceans: text(:crustaceans),
    tree_nuts: text(:tree_nuts),
    peanuts: text(:peanuts),
    gluten: text(:gluten),
    soy: text(:soy),
    sesame: text(:sesame),
    mollusks: text(:mollusks),
    mustard: text(:mustard),
    celery: text(:celery),
    sulfites: text(:sulfites),
    lupin: text(:lupin),
  }
}

pub fn columns(heading: Str, allergens: [Allergen]) -> List<Column> {
  marks = allergens.map(
    allergen => data_table.column(
      allergen.name,
      allergen.title,
      sortable: false,
      width: 80,
      searchable: false,
    )
  )
  [data_table.column("name", heading, sortable: false, width: 240)] + marks
}
