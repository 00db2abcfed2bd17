// The table for the online menu, in the words that a guest reads.
import format { Flat }
import json { Json }
import ./advice { Advice, advice_for, is_advice_for }
import ./allergens { Allergen }
import ./findings { Finding }
import ./kitchen { Id, Kitchen }
import ./matrix { Row }
import ./words { in_words, listed }

// The advice is empty if there's no suggestion. It's flat because the record of a copy has its
// fields beside the entry's own.
pub data Entry { allergen: Allergen, finding: Finding, flat_advice: Flat<Advice> }

pub data Dish { key id: Id, name: Text, entries: List<Entry> }

pub data Menu {
  restaurant: Text,
  allergens: List<Allergen>,
  dishes: List<Dish>,
  is_sample: Bool = false,
}

pub Menu is Json

pub const sample_warning = "A sample, with made-up labels. Do not rely on it for any allergy."

pub const fine_print = [
  "“May contain” means that a supplier warns of traces, or that the dish shares equipment with the allergen.",
  "“Unknown” means that we haven't confirmed an ingredient, so the allergen may be there.",
  "“Absent” means that it's in none of the ingredients or shared equipment that we've recorded.",
  "This table covers only the allergens that it names. Please tell us about any allergy before you order.",
]

// It leaves out the rows of dishes that are off the menu.
pub fn menu_of(kitchen: Kitchen, rows: [Row]) -> Menu {
  claim result.restaurant == kitchen.name and result.allergens == kitchen.tracked
  claim result.is_sample == (kitchen.origin == :sample)
  spec served = rows.filter(row => not kitchen.is_off_menu(row.id))
  claim result.dishes.size == served.size and is_aligned(result)
  claim every i, row in served { carries(kitchen, row, result.dishes[i]) }

  Menu {
    restaurant: kitchen.name,
    allergens: kitchen.tracked,
    dishes: rows.filter(row => not kitchen.is_off_menu(row.id)).map(row => dish_of(kitchen, row)),
    is_sample: kitchen.origin == :sample,
  }
}

pub fn dish_of(kitchen: Kitchen, row: Row) -> Dish {
  claim carries(kitchen, row, result)

  entries = kitchen.tracked.map(allergen => {
    cell = row.cell(allergen)
    flat_advice = Flat(advice_for(kitchen, row.id, cell.tweaks))
    Entry { allergen, finding: cell.finding, flat_advice }
  })

  Dish { id: row.id, name: row.name, entries }
}

// Under each tracked allergen, in order, the dish has the row's finding and words its suggestion.
pub spec fn carries(kitchen: Kitchen, row: Row, dish: Dish) -> Bool {
  dish.id == row.id
    and dish.name == row.name
    and dish.entries.size == kitchen.tracked.size
    and every i, entry in dish.entries {
      cell = row.cell(kitchen.tracked[i])
      entry.allergen == kitchen.tracked[i]
        and entry.finding == cell.finding
        and is_advice_for(kitchen, row.id, cell.tweaks, entry.advice())
    }
}

// Each allergen has one column, and each mark is under its own allergen's heading.
pub spec fn is_aligned(menu: Menu) -> Bool {
  menu.allergens.all_distinct(allergen => allergen) and every dish in menu.dishes {
    dish.entries.size == menu.allergens.size
      and every i, entry in dish.entries { entry.allergen == menu.allergens[i] }
  }
}

pub fn Menu.title(self) -> Text {
  if @restaurant.is_empty() { "Allergens" } else { "Allergens at {@restaurant}" }
}

pub fn Dish.entry(self, allergen: Allergen) -> Entry? {
  claim if result is some(entry) { entry.allergen == allergen and @entries.has(entry) }
  claim (result is none) == @entries.all(entry => entry.allergen != allergen)

  @entries.first_where(entry => entry.allergen == allergen)
}

pub fn Entry.advice(self) -> read Advice { @flat_advice.value }

pub fn Entry.has_advice(self) -> Bool { not @advice().is_empty() }

// A star sends the reader to the dish's notes.
pub fn Entry.text(self) -> Text {
  claim result == wording(self)

  "{@finding.title()}{if @has_advice() { "*" } else { "" }}"
}

pub spec fn wording(entry: Entry) -> [u8] {
  mark = match (entry.finding.is_in, entry.finding.may_be_in, entry.finding.has_unknown) {
    (true, _, _) => "Contains"
    (false, true, true) => "May contain, and partly unknown"
    (false, true, false) => "May contain"
    (false, false, true) => "Unknown"
    (false, false, false) => "Absent"
  }

  if entry.advice().without == "" and entry.advice().swaps.size == 0 { mark } else { mark + "*" }
}

// One note for each suggestion, with all the allergens that it removes.
pub fn Dish.notes(self) -> List<Text> {
  // Every star has its note, and there's no other.
  claim every entry in @entries {
    not entry.has_advice() or any note in result { note == note_on(self, entry.advice()) }
  }

  claim every note in result {
    any entry in @entries { entry.has_advice() and note == note_on(self, entry.advice()) }
  }

  var removed_by = Map<Advice, List<Text>>()
  for at, entry in @entries {
    invariant every advice: Advice {
      removed_by.has(advice) == @entries[..at].any(it => it.has_advice() and it.advice() == advice)
    }

    invariant every advice, words in removed_by {
      words == @entries[..at].filter(it => it.advice() == advice).map(it => it.allergen.word())
    }

    if not entry.has_advice() { continue }
    removed_by.get_or_insert(entry.advice(), []).push(entry.allergen.word())
  }

  notes = removed_by.map((advice, words) => "* To avoid {in_words(words)}, {advice.text()}")
  prove every i, advice in removed_by.keys() { notes[i] == note_on(self, advice) }
  prove every entry in @entries {
    not entry.has_advice() or removed_by.keys().has(entry.advice())
  }

  notes
}

// A note names just the allergens whose entries have this advice.
spec fn note_on(dish: Dish, advice: Advice) -> [u8] {
  avoided = dish.entries.filter(it => it.advice() == advice).map(it => it.allergen.word())
  "* To avoid " + listed(avoided) + ", " + advice.text()
}
