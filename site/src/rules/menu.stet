// The table for the online menu, in the words that a guest reads.
import json { Json }
import ./allergens { Allergen }
import ./findings { Finding }
import ./kitchen { Id, Kitchen }
import ./matrix { Row }
import ./words { in_words, names_in_words }

// `without` names the garnishes to leave off, and is empty if there's no suggestion.
pub data Entry { allergen: Allergen, finding: Finding, without: Text }
pub data Dish { key id: Id, name: Text, entries: List<Entry> }
pub data Menu { restaurant: Text, allergens: List<Allergen>, dishes: List<Dish> }
pub Menu is Json

pub const fine_print = [
  "“May contain” means that a supplier warns of traces, or that the dish shares equipment with the allergen.",
  "“Unknown” means that we haven't confirmed an ingredient, so the allergen may be there.",
  "“Absent” means that it's in none of the ingredients or shared equipment that we've recorded.",
  "This table covers only the allergens that it names. Please tell us about any allergy before you order.",
]

pub fn menu_of(kitchen: Kitchen, rows: [Row]) -> Menu {
  Menu {
    restaurant: kitchen.name,
    allergens: kitchen.tracked,
    dishes: rows.map(row => dish_of(kitchen, row)),
  }
}

pub fn dish_of(kitchen: Kitchen, row: Row) -> Dish {
  entries = kitchen.tracked.map(allergen => Entry {
    allergen,
    finding: row.cell(allergen).finding,
    without: names_in_words(kitchen, row.cell(allergen).leave_off),
  })

  Dish { id: row.id, name: row.name, entries }
}

pub fn Menu.title(self) -> Text {
  if @restaurant.is_empty() { "Allergens" } else { "Allergens at {@restaurant}" }
}

pub fn Dish.entry(self, allergen: Allergen) -> Entry? {
  @entries.first_where(entry => entry.allergen == allergen)
}

// A star sends the reader to the dish's notes.
pub fn Entry.text(self) -> Text {
  "{@finding.title()}{if @without.is_empty() { "" } else { "*" }}"
}

// One sentence for each omission, with all the allergens that it removes.
pub fn Dish.notes(self) -> List<Text> {
  var removed_by = Map<Text, List<Text>>()
  for entry in @entries {
    if entry.without.is_empty() { continue }
    removed_by.get_or_insert(entry.without, []).push(entry.allergen.word())
  }

  removed_by.map((without, words) => "* To avoid {in_words(words)}, leave off {without}.")
}
