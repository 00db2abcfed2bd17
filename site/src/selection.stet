// What's selected in the matrix, which the grids and the panel beside them share.
import ./rules/allergens { Allergen }
import ./rules/kitchen { Id, Kind, Kitchen }
import ./store

// With no allergen, it's the item as a whole.
pub data Selection { id: Id, allergen: Allergen? }

var chosen: Selection? = opening_example()

// Which kind of row the upper grid shows.
pub var shown_kind = Kind.dish

pub live current = still_there(@chosen, store.current)

// On a phone the panel covers the grids, so it waits until the person has selected something.
pub var is_by_hand = false

pub fn select(id: Id, allergen: Allergen? = none) {
  kind = store.current.items.get(id)?.kind else return
  @chosen = Selection { id, allergen }
  @is_by_hand = true
  if kind != :ingredient { @shown_kind = kind }
}

pub fn show_kind(kind: Kind) { @shown_kind = kind }

pub fn clear() { @chosen = none }

// Undo or another tab may have taken away the row or the column that was chosen.
fn still_there(selection: Selection?, kitchen: Kitchen) -> Selection? {
  wanted = try selection
  if not kitchen.items.has(wanted.id) { return none }
  is_tracked = wanted.allergen is some(allergen) and kitchen.tracked.has(allergen)
  Selection { id: wanted.id, allergen: if is_tracked { wanted.allergen } else { none } }
}

// A first visit opens on a path, to show what the page is for.
fn opening_example() -> Selection? {
  if not store.is_first_visit { return none }
  Selection { id: try store.current.find(:dish, "Caesar salad"), allergen: :fish }
}
