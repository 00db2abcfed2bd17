// The data table finds a cell by the name of a field, so its rows need a field for each allergen.
import fields
import extra/data_table { Column }
import ../rules/allergens { Allergen }
import ../rules/kitchen { Id }

pub data Line {
  id: Id,
  name: Text,
  milk: Text,
  eggs: Text,
  fish: Text,
  crustaceans: Text,
  tree_nuts: Text,
  peanuts: Text,
  gluten: Text,
  soy: Text,
  sesame: Text,
  mollusks: Text,
  mustard: Text,
  celery: Text,
  sulfites: Text,
  lupin: Text,
}

pub Line is fields.Fields

pub fn Line.new(id: Id, name: Str, text: fn(Allergen) -> Text) -> Line {
  Line {
    id,
    name,
    milk: text(:milk),
    eggs: text(:eggs),
    fish: text(:fish),
    crustaceans: text(:crustaceans),
    tree_nuts: text(:tree_nuts),
    peanuts: text(:peanuts),
    gluten: text(:gluten),
    soy: text(:soy),
    sesame: text(:sesame),
    mollusks: text(:mollusks),
    mustard: text(:mustard),
    celery: text(:celery),
    sulfites: text(:sulfites),
    lupin: text(:lupin),
  }
}

pub fn columns(heading: Str, allergens: [Allergen]) -> List<Column> {
  marks = allergens.map(
    allergen => data_table.column(
      allergen.name,
      allergen.title,
      sortable: false,
      width: 80,
      searchable: false,
    )
  )
  [data_table.column("name", heading, sortable: false, width: 240)] + marks
}
