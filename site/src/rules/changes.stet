// What a guest would find different between two versions of the menu.
import ./menu { Dish, Entry, Menu, is_aligned, wording }

// `before` is none for an allergen that the earlier menu had no column for.
pub data Change { before: Entry?, after: Entry }

pub type Difference = added | removed | changed(List<Change>)

// The entries whose mark or note reads differently.
pub fn changes_to(before: Dish, after: Dish) -> List<Change> {
  claim every change in result {
    after.entries.has(change.after) and change.before == before.entry(change.after.allergen)
  }

  claim if have_same_columns(before, after) {
    every i, entry in after.entries {
      result.any(change => change.after == entry) == not is_same_entry(before.entries[i], entry)
    }
  }

  claim if have_same_columns(before, after) { result.is_empty() == is_same_row(before, after) }

  after.entries
    .map(entry => Change { before: before.entry(entry.allergen), after: entry })
    .filter(change => not (change.before is some(earlier) and reads_alike(earlier, change.after)))
}

fn reads_alike(a: Entry, b: Entry) -> Bool {
  claim if a.allergen == b.allergen { result == is_same_entry(a, b) }

  a.finding.title() == b.finding.title() and a.advice() == b.advice()
}

// Dishes are matched by name, since that's all that a guest has to go by.
pub fn differences(before: Menu, after: Menu) -> Map<Text, Difference> {
  claim if are_comparable(before, after) {
    every name: Text { result.has(name) == differs_at(before, after, name) }
  }

  names = (after.dishes + before.dishes).map(dish => dish.name)
  var found = Map<Text, Difference>()
  for at, name in names {
    invariant if are_comparable(before, after) {
      every other: Text {
        found.has(other) == (names[..at].has(other) and differs_at(before, after, other))
      }
    }

    (earlier, later) = (named(before, name), named(after, name))
    prove if are_comparable(before, after) {
      every a in earlier {
        every b in later { have_same_columns(a, b) }
      }
    }

    if difference(earlier, later) is some(it) { found[name] = it }
  }

  found
}

// There can be several, in a backup that was edited by hand.
fn named(menu: Menu, name: Str) -> List<Dish> { menu.dishes.filter(dish => dish.name == name) }

fn difference(before: [Dish], after: [Dish]) -> Difference? {
  claim if every a in before {
    every b in after { have_same_columns(a, b) }
  } {
    (result is none) == are_same_rows(before, after)
  }

  if after.size > before.size { return :added }
  if after.size < before.size { return :removed }
  for i, dish in after {
    changes = changes_to(before[i], dish)
    if not changes.is_empty() { return :changed(changes) }
  }

  none
}

pub fn reads_the_same(before: Menu, after: Menu) -> Bool {
  claim if is_aligned(before) and is_aligned(after) {
    result
      == (before.restaurant == after.restaurant
        and before.allergens == after.allergens
        and before.is_sample == after.is_sample
        and every name: Text { not differs_at(before, after, name) })
  }

  before.restaurant == after.restaurant
    and before.allergens == after.allergens
    and before.is_sample == after.is_sample
    and differences(before, after).is_empty()
}

// These are all that the cell and its note are written from.
pub spec fn is_same_entry(a: Entry, b: Entry) -> Bool {
  a.allergen == b.allergen and wording(a) == wording(b) and a.advice() == b.advice()
}

pub spec fn is_same_row(a: Dish, b: Dish) -> Bool {
  a.entries.size == b.entries.size
    and every i, entry in a.entries { is_same_entry(entry, b.entries[i]) }
}

pub spec fn differs_at(before: Menu, after: Menu, name: Text) -> Bool {
  not are_same_rows(
    before.dishes.filter(it => it.name == name),
    after.dishes.filter(it => it.name == name),
  )
}

spec fn are_same_rows(before: [Dish], after: [Dish]) -> Bool {
  before.size == after.size and every i, dish in before { is_same_row(dish, after[i]) }
}

pub spec fn have_same_columns(a: Dish, b: Dish) -> Bool {
  a.entries.size == b.entries.size
    and a.entries.all_distinct(entry => entry.allergen)
    and every i, entry in a.entries { entry.allergen == b.entries[i].allergen }
}

spec fn are_comparable(a: Menu, b: Menu) -> Bool {
  is_aligned(a) and is_aligned(b) and a.allergens == b.allergens
}
