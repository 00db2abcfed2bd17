// The supplier change that's being tried out, which alters nothing until it's saved.
import ./rules/allergens { Allergen, Label, Mark }
import ./rules/kitchen { Id, Kitchen }
import ./rules/suppliers { Affected, Switch }
import ./screens
import ./store

data Report { kitchen: Kitchen, affected: List<Affected> }

var typed_labels = Map<Id, Label>()
var last_saved: Report? = none

pub var supplier = ""

// An ingredient may have been deleted since it was chosen.
pub live labels = without_deleted(@typed_labels, store.current)

// This leaves the supplier's name out, so that it isn't worked out again at each letter.
pub live affected = suppliers.affected_dishes(store.current, Switch { labels: @labels }) catch _ {
  panic("only ingredients are left in the draft")
}

// What the last change did, for as long as that describes the kitchen.
pub live report: List<Affected>? = if @last_saved is some(it) and it.kitchen == store.current {
  it.affected
} else {
  none
}

fn without_deleted(take kept: Map<Id, Label>, kitchen: Kitchen) -> Map<Id, Label> {
  kept.retain((id, _) => kitchen.is_a(id, :ingredient))
  kept
}

// Nobody has read a new product's label yet, so it starts as unknown.
pub fn set_chosen(ingredients: [Id], is_chosen: Bool) {
  @last_saved = none
  for id in ingredients {
    if is_chosen and not @typed_labels.has(id) { @typed_labels[id] = Label {} }
  }

  if not is_chosen { @typed_labels.retain((id, _) => not ingredients.has(id)) }
}

pub fn start_with(ingredient: Id) {
  set_chosen([ingredient], true)
  screens.show(:supplier)
}

pub fn set_supplier(name: Str) { @supplier = name }

pub fn set_marks(id: Id, allergens: [Allergen], mark: Mark) {
  if edit @typed_labels.get(id) is some(label) {
    for allergen in allergens { label.set(allergen, mark) }
  }
}

// The cook can only vouch for the allergens on the screen, so the others aren't carried over.
pub fn keep_old_label(id: Id) {
  label = store.current.items.get(id)?.label else return
  @typed_labels[id] = label.only(store.current.tracked)
}

pub fn save() {
  (saving, dishes) = (Switch { supplier: @supplier, labels: @labels }, copy @affected)
  if not store.change(kitchen => saving.apply(edit kitchen)) { return }
  @last_saved = Report { kitchen: store.current, affected: dishes }
  discard()
}

pub fn discard() {
  @typed_labels.clear()
  @supplier = ""
}
