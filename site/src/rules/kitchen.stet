// Everything that the cook records: ingredients, recipes and the equipment that they share.
// This file has the types and the ways to look things up, and its parts have the edits.
import graph
import json { Json }
import text_search
import unicode
import ./allergens { Allergen, Label, Mark, us_allergens }

part kitchen/item_edits, kitchen/recipe_edits, kitchen/refusals, kitchen/sample_labels

pub type Id = Int

// A prep, such as a sauce, is made ahead in a batch. A dish is put together for each order.
pub table Kind | title: Str   | is_recipe: Bool {
  dish         | "dish"       | true
  prep         | "prep"       | true
  equipment    | "equipment"  | false
  ingredient   | "ingredient" | false
}

pub Kind is Json

// One line of a recipe, and the item that it names. A garnish can be left off an order. Any other
// line of a dish can have stand-ins, to be served in its place, which are in the order that they
// were added.
pub data Part { id: Id, is_garnish: Bool = false, stand_ins: List<Id> = [] }
  where stand_ins.is_empty()
    or (not is_garnish
      and not stand_ins.has(id)
      and stand_ins.all(it => stand_ins.count(other => other == it) == 1))

pub data Item {
  kind: Kind,
  name: Text,
  renamed_from: Text? = none,
  is_from_sample: Bool = false,
  supplier: Text = "",
  label: Label = Label {},
  parts: List<Part> = [],
  equipment: List<Id> = [],
  is_off_menu: Bool = false,
}
  where (kind.is_recipe or (parts.is_empty() and equipment.is_empty()))
    and (kind == :dish or parts.all(part => part.stand_ins.is_empty()))

pub Item is Json

// The name that it was added under. An Undo or a backup can give an id to something else, so it
// takes the id and this to know an item again later.
pub fn Item.first_name(self) -> Text { @renamed_from else @name }

pub fn Item.has_part(self, id: Id) -> Bool { @parts.any(part => part.id == id) }

pub fn Item.has_stand_in(self, id: Id) -> Bool { @parts.any(part => part.stand_ins.has(id)) }

// The matrix's columns: at least one allergen, in the usual order.
pub type Tracked = List<Allergen>
  where not it.is_empty() and it == Allergen.all.filter(allergen => it.has(allergen))

// A sample's labels are made up. Only a kitchen that an earlier version saved has no origin, and
// earlier_versions.stet gives it one as it's opened.
pub type Origin = own | sample | unrecorded

// The other fields have no defaults, so that some other program's JSON isn't read as an empty
// kitchen.
pub type Kitchen {
  pub name: Text,
  pub readonly tracked: Tracked,
  pub readonly items: Map<Id, Item>,
  pub readonly next_id: Id,
  pub readonly origin: Origin = :unrecorded,
}
  claim every id, _ in @items { id < @next_id }
  // No recipe refers to something that's gone, which would take its allergens away unseen.
  // allow(slow-guard): The inner loops only look each line of a recipe up in the map.
  claim every _, item in @items { is_supplied(item, @items) }
  // allow(slow-guard): The inner loops only look each stand-in up in the map.
  claim every _, item in @items { has_its_stand_ins(item, @items) }
  // No made-up label is ever in a kitchen that doesn't warn of it.
  claim every _, item in @items { @origin == :sample or not item.is_from_sample }

pub Kitchen is Json

fn is_supplied(item: Item, items: Map<Id, Item>) -> Bool {
  item.parts.all(part => items.get(part.id) is some(used) and used.kind != :equipment)
    and item.equipment.all(id => items.get(id) is some(used) and used.kind == :equipment)
}

fn has_its_stand_ins(item: Item, items: Map<Id, Item>) -> Bool {
  item.parts.all(
    part => part.stand_ins.all(id => items.get(id) is some(used) and used.kind != :equipment)
  )
}

pub fn Kitchen.new() -> Kitchen {
  Kitchen { name: "", tracked: us_allergens, items: Map(), next_id: 1, origin: :own }
}

// Reads a backup, or what the browser has saved. A recipe that held only itself would be marked
// absent for everything.
pub fn from_saved(text: Str) -> Kitchen? {
  found = try json.try_decode<Kitchen>(text)
  if found.has_recipe_in_itself() { none } else { found }
}

pub fn Kitchen.is_a(self, id: Id, kind: Kind) -> Bool {
  claim result == (@items.has(id) and @items[id].kind == kind)

  @items.get(id) is some(item) and item.kind == kind
}

// Only a dish is ever off the menu, whatever a backup that was edited by hand says.
pub fn Kitchen.is_off_menu(self, id: Id) -> Bool {
  claim result == (@is_a(id, :dish) and @items[id].is_off_menu)

  @items.get(id) is some(item) and item.kind == :dish and item.is_off_menu
}

pub fn Kitchen.name_of(self, id: Id) -> Text {
  claim if @items.has(id) { result == @items[id].name }

  @items.get(id)?.name else "(deleted)"
}

// Every item of one kind, in alphabetical order.
pub fn Kitchen.all(self, kind: Kind) -> List<Id> {
  claim every id: Id { result.has(id) == @is_a(id, kind) }
  claim every id: Id { result.count_of(id) <= 1 } by {
    prove @items.keys().count_of(id) <= 1
    prove @items.keys().filter(it => @is_a(it, kind)).count_of(id) <= 1
  }

  @items.keys().filter(id => @is_a(id, kind)).sorted_by(id => text_search.fold(@name_of(id)))
}

pub fn Kitchen.find(self, kind: Kind, name: Str) -> Id? {
  wanted = unicode.name_key(unicode.trim(name))
  @all(kind).first_where(id => unicode.name_key(@name_of(id)) == wanted)
}

// The recipes that list this item, as a part or as equipment.
pub fn Kitchen.users_of(self, id: Id) -> List<Id> {
  @items.keys().filter(user => @items[user].has_part(id) or @items[user].equipment.has(id))
}

// The dishes that list this item as a stand-in.
pub fn Kitchen.stand_in_users_of(self, id: Id) -> List<Id> {
  @items.keys().filter(user => @items[user].has_stand_in(id))
}

// The item itself, and all that goes into it or could stand in, at any depth.
pub fn Kitchen.contents_of(self, id: Id) -> Set<Id> {
  graph.reachable([id], outer => @listed_in(outer))
}

fn Kitchen.listed_in(self, id: Id) -> List<Id> {
  @items.get(id)?.parts.flat_map(part => [part.id] + part.stand_ins) else []
}

// `add_part` and `add_stand_in` refuse this, so it takes a backup that was edited by hand.
fn Kitchen.has_recipe_in_itself(self) -> Bool {
  @items.any((id, _) => @listed_in(id).any(inner => @contents_of(inner).has(id)))
}

// They differ at most in their own names, and in labels and suppliers.
pub spec fn have_same_recipes(a: Kitchen, b: Kitchen) -> Bool {
  a.tracked == b.tracked and every id: Id {
    match (a.items.get(id), b.items.get(id)) {
      (some(x), some(y)) => x.kind == y.kind
        and x.name == y.name
        and x.parts == y.parts
        and x.equipment == y.equipment
        and x.is_off_menu == y.is_off_menu
      (none, none) => true
      else => false
    }
  }
}
