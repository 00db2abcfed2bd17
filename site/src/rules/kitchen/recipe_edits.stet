// Edits of a recipe's lines, garnishes, stand-ins and equipment.
part of kitchen

// Adding a part that's already there does nothing.
pub fn Kitchen.add_part(edit self, recipe: Id, part: Id) {
  claim if succeeds { @items[recipe].has_part(part) }

  // Only the cook can say that something may be left off.
  claim if succeeds and not (old @items)[recipe].has_part(part) {
    every line in @items[recipe].parts {
      line.id != part or (not line.is_garnish and line.stand_ins.size == 0)
    }
  }

  claim changes_only_a_line(old self, self, recipe, part)

  if not @kind_of(recipe).is_recipe or @kind_of(part) == :equipment { fail Refusal.no_such_item }
  if @contents_of(part).has(recipe) { fail Refusal.includes_itself }

  // allow(slow-guard): It only goes over one recipe's lines.
  if not @items[recipe].has_part(part) { @items[recipe].parts.push(Part { id: part }) }
}

pub fn Kitchen.remove_part(edit self, recipe: Id, part: Id) {
  claim if succeeds { not @items[recipe].has_part(part) }
  claim changes_only_a_line(old self, self, recipe, part)

  if not @kind_of(recipe).is_recipe { fail Refusal.no_such_item }

  // allow(slow-guard): It only goes over one recipe's lines.
  @items[recipe].parts.retain(other => other.id != part)
}

// Only a dish has garnishes, since nothing can be taken back out of a batch.
pub fn Kitchen.set_garnish(edit self, dish: Id, part: Id, is_garnish: Bool) {
  claim if succeeds {
    @is_a(dish, :dish)
      and any line in @items[dish].parts { line.id == part and line.is_garnish == is_garnish }
  }

  claim changes_only_a_line(old self, self, dish, part)

  at = @find_line(dish, part)
  if is_garnish and not @items[dish].parts[at].stand_ins.is_empty() {
    fail Refusal.garnish_with_stand_ins
  }

  @items[dish].parts[at].is_garnish = is_garnish
}

pub fn Kitchen.add_stand_in(edit self, dish: Id, part: Id, stand_in: Id) {
  // It goes after those that the line has already.
  claim if succeeds {
    any at, line in old @items[dish].parts {
      line.id == part and @items[dish].parts[at].stand_ins == line.stand_ins + [stand_in]
    }
  }

  claim changes_only_a_line(old self, self, dish, part)

  at = @find_line(dish, part)
  if @kind_of(stand_in) == :equipment { fail Refusal.no_such_item }
  if @items[dish].parts[at].is_garnish { fail Refusal.garnish_with_stand_ins }
  if stand_in == part { fail Refusal.own_stand_in }
  if @items[dish].parts[at].stand_ins.has(stand_in) { fail Refusal.repeated_stand_in }
  if @contents_of(stand_in).has(dish) { fail Refusal.includes_itself }

  // allow(slow-guard): It only goes over one line's stand-ins.
  @items[dish].parts[at].stand_ins.push(stand_in)
}

pub fn Kitchen.remove_stand_in(edit self, dish: Id, part: Id, stand_in: Id) {
  claim if succeeds {
    any at, line in old @items[dish].parts {
      line.id == part
        and @items[dish].parts[at].stand_ins == line.stand_ins.filter(other => other != stand_in)
    }
  }

  claim changes_only_a_line(old self, self, dish, part)

  at = @find_line(dish, part)

  // allow(slow-guard): It only goes over one line's stand-ins.
  @items[dish].parts[at].stand_ins.retain(other => other != stand_in)
}

fn Kitchen.find_line(self, dish: Id, part: Id) -> Size {
  if not @is_a(dish, :dish) { fail Refusal.no_such_item }
  @items[dish].parts.find_where(other => other.id == part) else fail Refusal.no_such_item
}

pub fn Kitchen.set_equipment(edit self, recipe: Id, equipment: Id, is_used: Bool) {
  claim if succeeds { @items[recipe].equipment.has(equipment) == is_used }
  claim changes_only_a_line(old self, self, recipe, equipment)

  if not @kind_of(recipe).is_recipe or not @is_a(equipment, :equipment) {
    fail Refusal.no_such_item
  }

  @items[recipe].equipment.retain(other => other != equipment)
  if is_used { @items[recipe].equipment.push(equipment) }
}

// Every label is as it was, and so is every recipe, apart from what this one says of `used`. So an
// edit can't drop some other part or piece of equipment, and its allergens with it.
spec fn changes_only_a_line(before: Kitchen, after: Kitchen, recipe: Id, used: Id) -> Bool {
  every id, was in before.items {
    after.items.get(id) is some(now)
      and now.kind == was.kind
      and now.is_off_menu == was.is_off_menu
      and identical(now.label, was.label)
      and every line: Part {
        (id == recipe and line.id == used) or now.parts.has(line) == was.parts.has(line)
      }
      and every piece: Id {
        (id == recipe and piece == used) or now.equipment.has(piece) == was.equipment.has(piece)
      }
  }
}
