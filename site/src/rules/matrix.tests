// Compares the matrix with a slow model, which passes marks along until nothing changes.
import ./allergens { Mark }
import ./builders { cook, stock }
import ./paths { paths_to }

type Pick = Int where 0 <= it < 4

// One line of a generated kitchen, which has four each of ingredients, preps and dishes.
type Line =
  | mark(Pick, Mark)
  | prep_part(Pick, Pick, is_prep: Bool)
  | dish_part(Pick, Pick, Kind, is_garnish: Bool)
  | cooked(Pick, is_dish: Bool, in_fryer: Bool)

fn build(lines: [Line]) -> Kitchen {
  var kitchen = Kitchen()
  salt = stock(edit kitchen, "Salt", :absent)
  (fryer, grill) = (kitchen.add(:equipment, "Fryer"), kitchen.add(:equipment, "Grill"))
  var ingredients = List<Id>(), preps = List<Id>(), dishes = List<Id>()
  for n, mark in Mark.all {
    ingredients.push(stock(edit kitchen, "{n}", mark))
    preps.push(cook(edit kitchen, :prep, "{n}", [salt]))
    dishes.push(cook(edit kitchen, :dish, "{n}", [salt]))
  }

  for line in lines {
    match line {
      :mark(n, mark) => kitchen.set_mark(ingredients[n], :fish, mark)
      :prep_part(n, m, is_prep) => {
        kitchen.add_part(
          preps[n],
          if is_prep { preps[m] } else { ingredients[m] },
        ) catch :includes_itself {}
      }
      :dish_part(n, m, kind, is_garnish) => {
        part = match kind {
          :dish => dishes[m]
          :prep => preps[m]
          else => ingredients[m]
        }

        kitchen.add_part(dishes[n], part) catch :includes_itself { continue }
        kitchen.set_garnish(dishes[n], part, is_garnish)
      }
      :cooked(n, is_dish, in_fryer) => {
        recipe = if is_dish { dishes[n] } else { preps[n] }
        kitchen.set_equipment(recipe, if in_fryer { fryer } else { grill }, true)
      }
    }
  }

  kitchen
}

fn as_trace(mark: Mark) -> Mark {
  if mark == :contains { :may_contain } else { mark }
}

// For each item, the marks of fish that get into it.
fn spread(kitchen: Kitchen) -> Map<Id, Set<Mark>> {
  var marks = Map.of(kitchen.items.keys(), id => (id, Set<Mark>()))
  for id in kitchen.all(:ingredient) { marks[id].add(kitchen.items[id].label.mark(:fish)) }
  loop {
    before = copy marks
    for id, item in kitchen.items {
      for part in item.parts {
        for mark in before[part.id] { marks[id].add(mark) }
      }

      for equipment in item.equipment {
        for mark in before[id] { marks[equipment].add(as_trace(mark)) }
        for mark in before[equipment] { marks[id].add(mark) }
      }
    }

    if marks == before { return marks }
  }
}

fn is_clean_plate(kitchen: Kitchen, marks: Map<Id, Set<Mark>>, id: Id, left_off: [Id]) -> Bool {
  item = kitchen.items[id]
  if item.kind != :dish { return marks[id].all(mark => mark == :absent) }
  for part in item.parts {
    if part.is_garnish and left_off.has(part.id) { continue }
    if not is_clean_plate(kitchen, marks, part.id, left_off) { return false }
  }

  item.equipment.all(equipment => marks[equipment].all(mark => mark == :absent))
}

test "every mark agrees with the model" (lines: List<Line>) {
  kitchen = build(lines)
  for id, marks in spread(kitchen) {
    finding = row_for(kitchen, id).cell(:fish).finding
    expected = [Mark.contains, :may_contain, :unknown].first_where(mark => marks.has(mark))
    expect finding.mark() == (expected else :absent)
    expect finding.has_unknown == marks.has(:unknown)
  }
}

test "an omission is suggested whenever one works, with nothing needless" (lines: List<Line>) {
  kitchen = build(lines)
  marks = spread(kitchen)
  for row in rows_of(kitchen, :dish) {
    leave_off = row.cell(:fish).leave_off
    is_possible = is_clean_plate(kitchen, marks, row.id, kitchen.items.keys())
    expect is_clean_plate(kitchen, marks, row.id, leave_off) == is_possible
    expect is_possible or leave_off.is_empty()
    for garnish in leave_off {
      expect not is_clean_plate(kitchen, marks, row.id, leave_off.filter(id => id != garnish))
    }
  }
}

test "a mark's paths are real, and account for all of it" (lines: List<Line>) {
  kitchen = build(lines)
  for id, marks in spread(kitchen) {
    found = paths_to(kitchen, id, :fish)
    expect (found.first()?.mark else :absent) == row_for(kitchen, id).cell(:fish).finding.mark()
    expect found.any(path => path.mark == :unknown) == marks.has(:unknown)
    for path in found {
      stops = path.steps + [id]
      expect stops[0] == path.source
      for i in 1..stops.size {
        (from, to) = (kitchen.items[stops[i - 1]], kitchen.items[stops[i]])
        expect to.has_part(stops[i - 1])
          or to.equipment.has(stops[i - 1])
          or from.equipment.has(stops[i])
      }
    }
  }
}
