// What a guest would find different between two versions of the menu.
import ./menu { Dish, Entry, Menu }

// `before` is none for an allergen that the earlier menu had no column for.
pub data Change { before: Entry?, after: Entry }

pub type Difference = added | removed | changed(List<Change>)

// The entries whose mark or omission reads differently.
pub fn changes_to(before: Dish, after: Dish) -> List<Change> {
  after.entries
    .map(entry => Change { before: before.entry(entry.allergen), after: entry })
    .filter(change => not (change.before is some(earlier) and reads_alike(earlier, change.after)))
}

fn reads_alike(a: Entry, b: Entry) -> Bool {
  a.finding.title() == b.finding.title() and a.without == b.without
}

// Dishes are matched by name, since that's all that a guest has to go by.
pub fn differences(before: Menu, after: Menu) -> Map<Text, Difference> {
  var found = Map<Text, Difference>()
  for dish in after.dishes {
    if before.dishes.first_where(other => other.name == dish.name) is some(earlier) {
      changes = changes_to(earlier, dish)
      if not changes.is_empty() { found[dish.name] = :changed(changes) }
    } else {
      found[dish.name] = :added
    }
  }

  for dish in before.dishes {
    if not after.dishes.any(other => other.name == dish.name) { found[dish.name] = :removed }
  }

  found
}

pub fn reads_the_same(before: Menu, after: Menu) -> Bool {
  before.restaurant == after.restaurant
    and before.allergens == after.allergens
    and differences(before, after).is_empty()
}
