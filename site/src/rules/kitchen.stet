// Everything that the cook records: ingredients, recipes and the equipment that they share.
import graph
import json { Json }
import text_search
import unicode
import ./allergens { Allergen, Label, Mark, us_allergens }

pub type Id = Int

// A prep, such as a sauce, is made ahead in a batch. A dish is put together for each order.
pub table Kind | title: Str   | is_recipe: Bool {
  dish         | "dish"       | true
  prep         | "prep"       | true
  equipment    | "equipment"  | false
  ingredient   | "ingredient" | false
}

pub Kind is Json

// One line of a recipe, and the item that it names. A garnish can be left off an order. Any other
// line of a dish can have stand-ins, to be served in its place, which are in the order that they
// were added.
pub data Part { id: Id, is_garnish: Bool = false, stand_ins: List<Id> = [] }
  where stand_ins.is_empty()
    or (not is_garnish
      and not stand_ins.has(id)
      and stand_ins.all(it => stand_ins.count(other => other == it) == 1))

pub data Item {
  kind: Kind,
  name: Text,
  renamed_from: Text? = none,
  is_from_sample: Bool = false,
  supplier: Text = "",
  label: Label = Label {},
  parts: List<Part> = [],
  equipment: List<Id> = [],
  is_off_menu: Bool = false,
}
  where (kind.is_recipe or (parts.is_empty() and equipment.is_empty()))
    and (kind == :dish or parts.all(part => part.stand_ins.is_empty()))

pub Item is Json

// The name that it was added under. An Undo or a backup can give an id to something else, so it
// takes the id and this to know an item again later.
pub fn Item.first_name(self) -> Text { @renamed_from else @name }

pub fn Item.has_part(self, id: Id) -> Bool { @parts.any(part => part.id == id) }

pub fn Item.has_stand_in(self, id: Id) -> Bool { @parts.any(part => part.stand_ins.has(id)) }

pub type Refusal =
  | blank_name
  | name_taken
  | in_use
  | is_a_stand_in
  | includes_itself
  | own_stand_in
  | repeated_stand_in
  | garnish_with_stand_ins
  | no_such_item
  | nothing_tracked

pub table explain(refusal: Refusal) -> Str {
  :blank_name             => "Give it a name."
  :name_taken             => "That name is already in use."
  :in_use                 => "A recipe still uses it. Take it out of that recipe first."
  :includes_itself        => "A recipe can't include itself, even through another recipe."
  :is_a_stand_in          => "It's a stand-in in a dish. Take it out of that dish first."
  :own_stand_in           => "A line can't stand in for itself."
  :repeated_stand_in      => "That's already a stand-in for this line."
  :garnish_with_stand_ins => "A garnish can't have stand-ins, since it can be left off."
  :no_such_item           => "That's no longer in the kitchen."
  :nothing_tracked        => "Keep at least one allergen."
}

// The matrix's columns: at least one allergen, in the usual order.
pub type Tracked = List<Allergen>
  where not it.is_empty() and it == Allergen.all.filter(allergen => it.has(allergen))

// A sample's labels are made up. Only a kitchen that an earlier version saved has no origin, and
// `from_saved` gives it one.
pub type Origin = own | sample | unrecorded

// The other fields have no defaults, so that some other program's JSON isn't read as an empty
// kitchen.
pub type Kitchen {
  pub name: Text,
  pub readonly tracked: Tracked,
  pub readonly items: Map<Id, Item>,
  next_id: Id,
  pub readonly origin: Origin = :unrecorded,
}
  claim every id, _ in @items { id < @next_id }
  // No recipe refers to something that's gone, which would take its allergens away unseen.
  // allow(slow-guard): The inner loops only look each line of a recipe up in the map.
  claim every _, item in @items { is_supplied(item, @items) }
  // allow(slow-guard): The inner loops only look each stand-in up in the map.
  claim every _, item in @items { has_its_stand_ins(item, @items) }
  // No made-up label is ever in a kitchen that doesn't warn of it.
  claim every _, item in @items { @origin == :sample or not item.is_from_sample }

pub Kitchen is Json

fn is_supplied(item: Item, items: Map<Id, Item>) -> Bool {
  item.parts.all(part => items.get(part.id) is some(used) and used.kind != :equipment)
    and item.equipment.all(id => items.get(id) is some(used) and used.kind == :equipment)
}

fn has_its_stand_ins(item: Item, items: Map<Id, Item>) -> Bool {
  item.parts.all(
    part => part.stand_ins.all(id => items.get(id) is some(used) and used.kind != :equipment)
  )
}

pub fn Kitchen.new() -> Kitchen {
  Kitchen { name: "", tracked: us_allergens, items: Map(), next_id: 1, origin: :own }
}

// Reads a backup, or what the browser has saved. A recipe that held only itself would be marked
// absent for everything.
pub fn from_saved(text: Str, sample: Kitchen) -> Kitchen? {
  var found = try json.try_decode<Kitchen>(text)
  if found.has_recipe_in_itself() { return none }
  if found.origin == :unrecorded { found.recall_origin(sample) }
  found
}

// The name is all that an earlier version went by.
fn Kitchen.recall_origin(edit self, sample: Kitchen) {
  require @origin == :unrecorded

  if @name != sample.name {
    @origin = :own
    return
  }

  // Whatever has been renamed or deleted, a kitchen that grew from the sample has used up its ids,
  // and for the same kinds of thing. In one that only shares its name, every label is the cook's.
  has_grown_from_it = @next_id >= sample.next_id
    and @items.all((id, item) => id >= sample.next_id or sample.is_a(id, item.kind))
  @mark_as_sample(if has_grown_from_it { sample.all(:ingredient) } else { [] })
}

pub fn Kitchen.mark_as_sample(edit self, made_up: [Id]) {
  @origin = :sample
  for id in made_up {
    invariant @origin == :sample

    if edit @items.get(id) is some(item) { item.is_from_sample = true }
  }
}

// Makes the sample the cook's own.
pub fn Kitchen.keep_recipes(edit self) {
  claim @origin == :own and @name == old @name and have_same_recipes(old self, self)

  // No made-up mark is left, and nothing that the cook added is touched.
  claim every id, was in old @items {
    if was.is_from_sample {
      every allergen: Allergen { @items[id].label.mark(allergen) == :unknown }
    } else {
      identical(@items[id], was)
    }
  }

  for _, edit item in @items {
    if item.is_from_sample {
      item.label = Label {}
      item.is_from_sample = false
    }
  }

  @origin = :own
}

pub fn Kitchen.track(edit self, allergens: [Allergen]) {
  in_order = Allergen.all.filter(allergen => allergens.has(allergen))
  @tracked = Tracked.of(in_order) else fail Refusal.nothing_tracked
}

pub fn Kitchen.is_a(self, id: Id, kind: Kind) -> Bool {
  claim result == (@items.has(id) and @items[id].kind == kind)

  @items.get(id) is some(item) and item.kind == kind
}

// Only a dish is ever off the menu, whatever a backup that was edited by hand says.
pub fn Kitchen.is_off_menu(self, id: Id) -> Bool {
  claim result == (@is_a(id, :dish) and @items[id].is_off_menu)

  @items.get(id) is some(item) and item.kind == :dish and item.is_off_menu
}

pub fn Kitchen.name_of(self, id: Id) -> Text {
  claim if @items.has(id) { result == @items[id].name }

  @items.get(id)?.name else "(deleted)"
}

// Every item of one kind, in alphabetical order.
pub fn Kitchen.all(self, kind: Kind) -> List<Id> {
  claim every id: Id { result.has(id) == @is_a(id, kind) }
  claim every id: Id { result.count_of(id) <= 1 } by {
    prove @items.keys().count_of(id) <= 1
    prove @items.keys().filter(it => @is_a(it, kind)).count_of(id) <= 1
  }

  @items.keys().filter(id => @is_a(id, kind)).sorted_by(id => text_search.fold(@name_of(id)))
}

pub fn Kitchen.find(self, kind: Kind, name: Str) -> Id? {
  wanted = unicode.name_key(unicode.trim(name))
  @all(kind).first_where(id => unicode.name_key(@name_of(id)) == wanted)
}

// The recipes that list this item, as a part or as equipment.
pub fn Kitchen.users_of(self, id: Id) -> List<Id> {
  @items.keys().filter(user => @items[user].has_part(id) or @items[user].equipment.has(id))
}

// The dishes that list this item as a stand-in.
pub fn Kitchen.stand_in_users_of(self, id: Id) -> List<Id> {
  @items.keys().filter(user => @items[user].has_stand_in(id))
}

// The item itself, and all that goes into it or could stand in, at any depth.
pub fn Kitchen.contents_of(self, id: Id) -> Set<Id> {
  graph.reachable([id], outer => @listed_in(outer))
}

fn Kitchen.listed_in(self, id: Id) -> List<Id> {
  @items.get(id)?.parts.flat_map(part => [part.id] + part.stand_ins) else []
}

// `add_part` and `add_stand_in` refuse this, so it takes a backup that was edited by hand.
fn Kitchen.has_recipe_in_itself(self) -> Bool {
  @items.any((id, _) => @listed_in(id).any(inner => @contents_of(inner).has(id)))
}

fn Kitchen.free_name(self, kind: Kind, typed: Str, owner: Id?) -> Text {
  name = unicode.trim(typed)
  if name.is_empty() { fail Refusal.blank_name }
  if @find(kind, name) is some(id) and id != owner { fail Refusal.name_taken }
  name
}

fn Kitchen.kind_of(self, id: Id) -> Kind { @items.get(id)?.kind else fail Refusal.no_such_item }

pub fn Kitchen.add(edit self, kind: Kind, name: Str) -> Id {
  claim every id, item in old @items { @items.get(id) is some(now) and identical(now, item) }

  // Nothing is known of what's new, and it's made of nothing yet.
  claim if succeeds {
    not (old @items).has(result)
      and @items.get(result) is some(added)
      and added.kind == kind
      and added.label.marks.size == 0
      and added.parts.size == 0
      and not added.is_from_sample
      and not added.is_off_menu
  }

  id = @next_id
  @items[id] = Item { kind, name: @free_name(kind, name, none) }
  @next_id += 1
  id
}

pub fn Kitchen.rename(edit self, id: Id, name: Str) {
  // Every item can still be known again, and has the label and the recipe that it had.
  claim every other, was in old @items {
    @items.get(other) is some(now)
      and now.first_name() == was.first_name()
      and identical(Item { ..now, name: was.name, renamed_from: was.renamed_from }, was)
  }

  free_name = @free_name(@kind_of(id), name, id)
  edit item = @items[id]
  first_name = item.first_name()
  item.renamed_from = if free_name == first_name { none } else { first_name }
  item.name = free_name
}

pub fn Kitchen.remove(edit self, id: Id) {
  claim fails or not @items.has(id)
  claim every other, item in old @items {
    (succeeds and other == id) or (@items.get(other) is some(now) and identical(now, item))
  }

  if @items.any((_, item) => item.has_part(id) or item.equipment.has(id)) { fail Refusal.in_use }
  if @items.any((_, item) => item.has_stand_in(id)) { fail Refusal.is_a_stand_in }
  spec before = @items
  @items.retain((other, _) => other != id)
  prove every user, item in @items {
    every part in item.parts {
      every stand_in in part.stand_ins {
        @items.get(stand_in) is some(used) and used.kind != :equipment
      }
    }
  } by {
    prove before.get(user) is some(was) and identical(was, item)
    prove not item.has_stand_in(id) and has_its_stand_ins(item, before)
    prove stand_in != id and before.get(stand_in) is some(used) and used.kind != :equipment
  }
}

pub fn Kitchen.set_on_menu(edit self, dish: Id, is_on: Bool) {
  claim succeeds == (old self).is_a(dish, :dish)
  claim fails or identical(@items[dish], Item { ..(old @items)[dish], is_off_menu: not is_on })
  claim every id, item in old @items { (succeeds and id == dish) or identical(@items[id], item) }

  if not @is_a(dish, :dish) { fail Refusal.no_such_item }
  @items[dish].is_off_menu = not is_on
}

pub fn Kitchen.set_mark(edit self, ingredient: Id, allergen: Allergen, mark: Mark) {
  claim succeeds == (old self).is_a(ingredient, :ingredient)
  claim have_same_recipes(old self, self)
  claim every id, item in old @items {
    every other: Allergen {
      @items[id].label.mark(other)
        == if succeeds and id == ingredient and other == allergen {
          mark
        } else {
          item.label.mark(other)
        }
    }
  }

  if not @is_a(ingredient, :ingredient) { fail Refusal.no_such_item }
  @items[ingredient].label.set(allergen, mark)
}

pub fn Kitchen.set_label(edit self, ingredient: Id, label: Label) {
  claim succeeds == (old self).is_a(ingredient, :ingredient)
  claim have_same_recipes(old self, self)
  claim fails or identical(@items[ingredient].label, label)
  claim every id, item in old @items {
    (succeeds and id == ingredient) or identical(@items[id], item)
  }

  if not @is_a(ingredient, :ingredient) { fail Refusal.no_such_item }
  @items[ingredient].label = label
}

pub fn Kitchen.set_supplier(edit self, ingredient: Id, supplier: Str) {
  claim succeeds == (old self).is_a(ingredient, :ingredient)
  claim have_same_recipes(old self, self)
  claim every id, item in old @items { identical(@items[id].label, item.label) }

  if not @is_a(ingredient, :ingredient) { fail Refusal.no_such_item }
  @items[ingredient].supplier = unicode.trim(supplier)
}

// Adding a part that's already there does nothing.
pub fn Kitchen.add_part(edit self, recipe: Id, part: Id) {
  claim if succeeds { @items[recipe].has_part(part) }

  // Only the cook can say that something may be left off.
  claim if succeeds and not (old @items)[recipe].has_part(part) {
    every line in @items[recipe].parts {
      line.id != part or (not line.is_garnish and line.stand_ins.size == 0)
    }
  }

  claim changes_only_a_line(old self, self, recipe, part)

  if not @kind_of(recipe).is_recipe or @kind_of(part) == :equipment { fail Refusal.no_such_item }
  if @contents_of(part).has(recipe) { fail Refusal.includes_itself }

  // allow(slow-guard): It only goes over one recipe's lines.
  if not @items[recipe].has_part(part) { @items[recipe].parts.push(Part { id: part }) }
}

pub fn Kitchen.remove_part(edit self, recipe: Id, part: Id) {
  claim if succeeds { not @items[recipe].has_part(part) }
  claim changes_only_a_line(old self, self, recipe, part)

  if not @kind_of(recipe).is_recipe { fail Refusal.no_such_item }

  // allow(slow-guard): It only goes over one recipe's lines.
  @items[recipe].parts.retain(other => other.id != part)
}

// Only a dish has garnishes, since nothing can be taken back out of a batch.
pub fn Kitchen.set_garnish(edit self, dish: Id, part: Id, is_garnish: Bool) {
  claim if succeeds {
    @is_a(dish, :dish)
      and any line in @items[dish].parts { line.id == part and line.is_garnish == is_garnish }
  }

  claim changes_only_a_line(old self, self, dish, part)

  at = @find_line(dish, part)
  if is_garnish and not @items[dish].parts[at].stand_ins.is_empty() {
    fail Refusal.garnish_with_stand_ins
  }

  @items[dish].parts[at].is_garnish = is_garnish
}

pub fn Kitchen.add_stand_in(edit self, dish: Id, part: Id, stand_in: Id) {
  // It goes after those that the line has already.
  claim if succeeds {
    any at, line in old @items[dish].parts {
      line.id == part and @items[dish].parts[at].stand_ins == line.stand_ins + [stand_in]
    }
  }

  claim changes_only_a_line(old self, self, dish, part)

  at = @find_line(dish, part)
  if @kind_of(stand_in) == :equipment { fail Refusal.no_such_item }
  if @items[dish].parts[at].is_garnish { fail Refusal.garnish_with_stand_ins }
  if stand_in == part { fail Refusal.own_stand_in }
  if @items[dish].parts[at].stand_ins.has(stand_in) { fail Refusal.repeated_stand_in }
  if @contents_of(stand_in).has(dish) { fail Refusal.includes_itself }

  // allow(slow-guard): It only goes over one line's stand-ins.
  @items[dish].parts[at].stand_ins.push(stand_in)
}

pub fn Kitchen.remove_stand_in(edit self, dish: Id, part: Id, stand_in: Id) {
  claim if succeeds {
    any at, line in old @items[dish].parts {
      line.id == part
        and @items[dish].parts[at].stand_ins == line.stand_ins.filter(other => other != stand_in)
    }
  }

  claim changes_only_a_line(old self, self, dish, part)

  at = @find_line(dish, part)

  // allow(slow-guard): It only goes over one line's stand-ins.
  @items[dish].parts[at].stand_ins.retain(other => other != stand_in)
}

fn Kitchen.find_line(self, dish: Id, part: Id) -> Size {
  if not @is_a(dish, :dish) { fail Refusal.no_such_item }
  @items[dish].parts.find_where(other => other.id == part) else fail Refusal.no_such_item
}

pub fn Kitchen.set_equipment(edit self, recipe: Id, equipment: Id, is_used: Bool) {
  claim if succeeds { @items[recipe].equipment.has(equipment) == is_used }
  claim changes_only_a_line(old self, self, recipe, equipment)

  if not @kind_of(recipe).is_recipe or not @is_a(equipment, :equipment) {
    fail Refusal.no_such_item
  }

  @items[recipe].equipment.retain(other => other != equipment)
  if is_used { @items[recipe].equipment.push(equipment) }
}

// They differ at most in their own names, and in labels and suppliers.
pub spec fn have_same_recipes(a: Kitchen, b: Kitchen) -> Bool {
  a.tracked == b.tracked and every id: Id {
    match (a.items.get(id), b.items.get(id)) {
      (some(x), some(y)) => x.kind == y.kind
        and x.name == y.name
        and x.parts == y.parts
        and x.equipment == y.equipment
        and x.is_off_menu == y.is_off_menu
      (none, none) => true
      else => false
    }
  }
}

// Every label is as it was, and so is every recipe, apart from what this one says of `used`. So an
// edit can't drop some other part or piece of equipment, and its allergens with it.
spec fn changes_only_a_line(before: Kitchen, after: Kitchen, recipe: Id, used: Id) -> Bool {
  every id, was in before.items {
    after.items.get(id) is some(now)
      and now.kind == was.kind
      and now.is_off_menu == was.is_off_menu
      and identical(now.label, was.label)
      and every line: Part {
        (id == recipe and line.id == used) or now.parts.has(line) == was.parts.has(line)
      }
      and every piece: Id {
        (id == recipe and piece == used) or now.equipment.has(piece) == was.equipment.has(piece)
      }
  }
}
