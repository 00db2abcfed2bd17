// Edits of the kitchen's columns, and of its items' names, labels and places on the menu.
part of kitchen

pub fn Kitchen.track(edit self, allergens: [Allergen]) {
  in_order = Allergen.all.filter(allergen => allergens.has(allergen))
  @tracked = Tracked.of(in_order) else fail Refusal.nothing_tracked
}

fn Kitchen.free_name(self, kind: Kind, typed: Str, owner: Id?) -> Text {
  name = unicode.trim(typed)
  if name.is_empty() { fail Refusal.blank_name }
  if @find(kind, name) is some(id) and id != owner { fail Refusal.name_taken }
  name
}

fn Kitchen.kind_of(self, id: Id) -> Kind { @items.get(id)?.kind else fail Refusal.no_such_item }

pub fn Kitchen.add(edit self, kind: Kind, name: Str) -> Id {
  claim every id, item in old @items { @items.get(id) is some(now) and identical(now, item) }

  // Nothing is known of what's new, and it's made of nothing yet.
  claim if succeeds {
    not (old @items).has(result)
      and @items.get(result) is some(added)
      and added.kind == kind
      and added.label.marks.size == 0
      and added.parts.size == 0
      and not added.is_from_sample
      and not added.is_off_menu
  }

  id = @next_id
  @items[id] = Item { kind, name: @free_name(kind, name, none) }
  @next_id += 1
  id
}

pub fn Kitchen.rename(edit self, id: Id, name: Str) {
  // Every item can still be known again, and has the label and the recipe that it had.
  claim every other, was in old @items {
    @items.get(other) is some(now)
      and now.first_name() == was.first_name()
      and identical(Item { ..now, name: was.name, renamed_from: was.renamed_from }, was)
  }

  free_name = @free_name(@kind_of(id), name, id)
  edit item = @items[id]
  first_name = item.first_name()
  item.renamed_from = if free_name == first_name { none } else { first_name }
  item.name = free_name
}

pub fn Kitchen.remove(edit self, id: Id) {
  claim fails or not @items.has(id)
  claim every other, item in old @items {
    (succeeds and other == id) or (@items.get(other) is some(now) and identical(now, item))
  }

  if @items.any((_, item) => item.has_part(id) or item.equipment.has(id)) { fail Refusal.in_use }
  if @items.any((_, item) => item.has_stand_in(id)) { fail Refusal.is_a_stand_in }
  spec before = @items
  @items.retain((other, _) => other != id)
  prove every user, item in @items {
    every part in item.parts {
      every stand_in in part.stand_ins {
        @items.get(stand_in) is some(used) and used.kind != :equipment
      }
    }
  } by {
    prove before.get(user) is some(was) and identical(was, item)
    prove not item.has_stand_in(id) and has_its_stand_ins(item, before)
    prove stand_in != id and before.get(stand_in) is some(used) and used.kind != :equipment
  }
}

pub fn Kitchen.set_on_menu(edit self, dish: Id, is_on: Bool) {
  claim succeeds == (old self).is_a(dish, :dish)
  claim fails or identical(@items[dish], Item { ..(old @items)[dish], is_off_menu: not is_on })
  claim every id, item in old @items { (succeeds and id == dish) or identical(@items[id], item) }

  if not @is_a(dish, :dish) { fail Refusal.no_such_item }
  @items[dish].is_off_menu = not is_on
}

pub fn Kitchen.set_mark(edit self, ingredient: Id, allergen: Allergen, mark: Mark) {
  claim succeeds == (old self).is_a(ingredient, :ingredient)
  claim have_same_recipes(old self, self)
  claim every id, item in old @items {
    every other: Allergen {
      @items[id].label.mark(other)
        == if succeeds and id == ingredient and other == allergen {
          mark
        } else {
          item.label.mark(other)
        }
    }
  }

  if not @is_a(ingredient, :ingredient) { fail Refusal.no_such_item }
  @items[ingredient].label.set(allergen, mark)
}

pub fn Kitchen.set_label(edit self, ingredient: Id, label: Label) {
  claim succeeds == (old self).is_a(ingredient, :ingredient)
  claim have_same_recipes(old self, self)
  claim fails or identical(@items[ingredient].label, label)
  claim every id, item in old @items {
    (succeeds and id == ingredient) or identical(@items[id], item)
  }

  if not @is_a(ingredient, :ingredient) { fail Refusal.no_such_item }
  @items[ingredient].label = label
}

pub fn Kitchen.set_supplier(edit self, ingredient: Id, supplier: Str) {
  claim succeeds == (old self).is_a(ingredient, :ingredient)
  claim have_same_recipes(old self, self)
  claim every id, item in old @items { identical(@items[id].label, item.label) }

  if not @is_a(ingredient, :ingredient) { fail Refusal.no_such_item }
  @items[ingredient].supplier = unicode.trim(supplier)
}
