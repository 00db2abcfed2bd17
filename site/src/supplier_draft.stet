// The supplier change that's being tried out, which alters nothing until it's saved.
import json { Json }
import storage
import ./rules/allergens { Allergen, Label, Mark }
import ./rules/kitchen { Id, Item, Kitchen }
import ./rules/suppliers { Affected, Switch }
import ./screens
import ./store

data Report { kitchen: Kitchen, affected: List<Affected> }

// An Undo can give an id to another ingredient, so a label is only kept for the same first name.
// `is_made_up` says that it was copied from the sample's. Only an earlier version left that out,
// and earlier_versions.stet sets it wherever it could be true.
pub data Typed { first_name: Text, label: Label, is_made_up: Bool? = none }

pub data Draft { supplier: Text = "", typed: Map<Id, Typed> = Map() }
pub Draft is Json

// A whole supplier's labels take a while to read, so they're kept through a reload.
live stored = storage.slot("supplier change", Draft {})

var last_saved: Report? = none

pub live supplier = @stored.value.supplier

// An ingredient may have been deleted or replaced since it was chosen.
pub live labels = still_stocked(@stored.value.typed, store.current)

// The ingredients whose labels were typed in an earlier version, and have no `is_made_up`.
pub live unflagged =
  @stored.value.typed.keys().filter(id => @stored.value.typed[id].is_made_up is none)

// This leaves the supplier's name out, so that it isn't worked out again at each letter.
pub live affected = suppliers.affected_dishes(store.current, Switch { labels: @labels }) catch _ {
  panic("only ingredients are left in the draft")
}

// What the last change did, for as long as that describes the kitchen and no other has been begun.
pub live report: List<Affected>? = if @last_saved is some(it)
    and it.kitchen == store.current
    and @labels.is_empty() {
  it.affected
} else {
  none
}

pub fn is_showing() -> Bool { screens.current == :supplier and not @labels.is_empty() }

fn still_stocked(typed: Map<Id, Typed>, kitchen: Kitchen) -> Map<Id, Label> {
  ids = typed.keys().filter(id => kitchen.items.get(id) is some(item) and typed[id].is_for(item))
  Map.of(ids, id => (id, typed[id].label))
}

// A made-up label goes along with the warning, or saving it would pass it off as the cook's.
fn Typed.is_for(self, item: Item) -> Bool {
  item.kind == :ingredient
    and item.first_name() == @first_name
    and (item.is_from_sample or @is_made_up != true)
}

pub fn change(make_change: pure fn(edit Draft)) { @stored.change(make_change) }

// Nobody has read a new product's label yet, so it starts as unknown.
pub fn set_chosen(ingredients: [Id], is_chosen: Bool) {
  @last_saved = none
  for id in ingredients {
    if is_chosen and not @labels.has(id) { start_label(id, Label {}) }
  }

  if not is_chosen {
    change(draft => draft.typed.retain((id, _) => not ingredients.has(id)))
  }
}

fn start_label(id: Id, label: Label, is_made_up: Bool = false) {
  first_name = store.current.items.get(id)?.first_name() else return
  change(draft => draft.typed[id] = Typed { first_name, label, is_made_up })
}

pub fn start_with(ingredient: Id) {
  set_chosen([ingredient], true)
  screens.show(:supplier)
}

pub fn set_supplier(name: Str) { change(draft => draft.supplier = name) }

pub fn set_marks(id: Id, allergens: [Allergen], mark: Mark) {
  change(draft => if edit draft.typed.get(id) is some(typed) {
    for allergen in allergens { typed.label.set(allergen, mark) }
  })
}

// The cook can only vouch for the allergens on the screen, so the others aren't carried over.
pub fn keep_old_label(id: Id) {
  item = store.current.items.get(id) else return
  start_label(id, item.label.only(store.current.tracked), is_made_up: item.is_from_sample)
}

pub fn save() {
  (saving, dishes) = (Switch { supplier: @supplier, labels: @labels }, copy @affected)
  if not store.change(kitchen => saving.apply(edit kitchen)) { return }
  @last_saved = Report { kitchen: store.current, affected: dishes }
  discard()
}

pub fn discard() { change(draft => draft = Draft {}) }
