// A slow model of the rules, which passes marks along until nothing changes, and tries every
// omission. It's written from SPEC.md and README.md, and calls none of the code that it checks.
import ./allergens { Allergen, Mark }
import ./kitchen { Id, Kitchen }
import ./tweaks { Swap, Tweak }

// For each item, the marks of one allergen that get into it.
pub type Spread = Map<Id, Set<Mark>>

pub fn spread(kitchen: Kitchen, allergen: Allergen) -> Spread {
  var marks = Map.of(kitchen.items.keys(), id => (id, Set<Mark>()))
  for id, item in kitchen.items {
    if item.kind == :ingredient { marks[id].add(item.label.marks.get(allergen) else :unknown) }
    if item.kind.is_recipe and item.parts.is_empty() { marks[id].add(:unknown) }
  }

  loop {
    before = copy marks
    for id, item in kitchen.items {
      for part in item.parts {
        for mark in before[part.id] { marks[id].add(mark) }
      }

      for equipment in item.equipment {
        for mark in before[id] { marks[equipment].add(as_trace(mark)) }
        for mark in before[equipment] { marks[id].add(mark) }
        for stand_in in all_stand_ins(kitchen, id) {
          for mark in before[stand_in] { marks[equipment].add(as_trace(mark)) }
        }
      }
    }

    if marks == before { return marks }
  }
}

// Those that can be served in this dish. Nothing inside a prep or a stand-in can be swapped.
pub fn all_stand_ins(kitchen: Kitchen, id: Id) -> List<Id> {
  if kitchen.items[id].kind != :dish { return [] }
  kitchen.items[id].parts.flat_map(part => part.stand_ins + all_stand_ins(kitchen, part.id))
}

fn as_trace(mark: Mark) -> Mark {
  if mark == :contains { :may_contain } else { mark }
}

pub fn strongest(marks: Set<Mark>) -> Mark {
  [Mark.contains, :may_contain, :unknown].first_where(mark => marks.has(mark)) else :absent
}

// Each item goes into the next, or one of the two is cooked in the other. A stand-in only goes
// through dishes, as far as some equipment.
pub fn is_path(kitchen: Kitchen, stops: [Id]) -> Bool {
  every i in 1..stops.size {
    (from, to) = (kitchen.items[stops[i - 1]], kitchen.items[stops[i]])
    to.has_part(stops[i - 1])
      or to.equipment.has(stops[i - 1])
      or from.equipment.has(stops[i])
      or (to.has_stand_in(stops[i - 1]) and is_served_on_equipment(kitchen, stops[i..]))
  }
}

fn is_served_on_equipment(kitchen: Kitchen, stops: [Id]) -> Bool {
  [dish, next, ..] = stops else return false
  item = kitchen.items[dish]
  item.kind == :dish
    and (item.equipment.has(next)
      or (kitchen.items[next].has_part(dish) and is_served_on_equipment(kitchen, stops[1..])))
}

fn kept_parts(kitchen: Kitchen, id: Id, left_off: [Id]) -> List<Id> {
  kitchen.items[id].parts
    .filter(part => not (part.is_garnish and left_off.has(part.id)))
    .map(part => part.id)
}

fn is_clean_plate(kitchen: Kitchen, marks: Spread, id: Id, left_off: [Id]) -> Bool {
  item = kitchen.items[id]
  if item.kind != :dish or item.parts.is_empty() { return strongest(marks[id]) == :absent }
  kept_parts(kitchen, id, left_off).all(part => is_clean_plate(kitchen, marks, part, left_off))
    and item.equipment.all(equipment => strongest(marks[equipment]) == :absent)
}

pub fn is_clean(kitchen: Kitchen, spreads: [Spread], dish: Id, left_off: [Id]) -> Bool {
  spreads.all(marks => is_clean_plate(kitchen, marks, dish, left_off))
}

pub fn has_food(kitchen: Kitchen, id: Id, left_off: [Id]) -> Bool {
  kitchen.items[id].kind != :dish
    or kept_parts(kitchen, id, left_off).any(part => has_food(kitchen, part, left_off))
}

pub fn all_garnishes(kitchen: Kitchen, id: Id) -> List<Id> {
  if kitchen.items[id].kind != :dish { return [] }
  parts = kitchen.items[id].parts
  own = parts.filter(part => part.is_garnish).map(part => part.id)
  Set.of(own + parts.flat_map(part => all_garnishes(kitchen, part.id))).keys()
}

fn all_lines(kitchen: Kitchen, id: Id) -> List<Id> {
  if kitchen.items[id].kind != :dish { return [] }
  kitchen.items[id].parts.flat_map(part => [part.id] + part.stand_ins + all_lines(kitchen, part.id))
}

// What a suggestion for this dish should call a line or a stand-in.
pub fn name_in_note(kitchen: Kitchen, dish: Id, named: Id) -> Text {
  item = kitchen.items[named]
  alike =
    all_lines(kitchen, dish).filter(id => kitchen.items[id].name.equals_no_case_ascii(item.name))
  if Set.of(alike).size > 1 { "{item.name} ({item.kind.name})" } else { item.name }
}

// Every way to order the dish that's clean and leaves something to eat, with none that's needless.
// It's [[]] if the dish is clean as it's served. Each is sorted.
pub fn best_orders(kitchen: Kitchen, spreads: [Spread], dish: Id) -> List<List<Id>> {
  orders = subsets(all_garnishes(kitchen, dish).sorted())
  working =
    orders.filter(it => is_clean(kitchen, spreads, dish, it) and has_food(kitchen, dish, it))
  working.filter(order => working.count(other => other.all(id => order.has(id))) == 1)
}

// Every change that could be asked for, with each line's first stand-in that's served and clean.
fn all_tweaks(kitchen: Kitchen, spreads: [Spread], id: Id) -> List<Tweak> {
  if kitchen.items[id].kind != :dish { return [] }
  var found = Set<Tweak>()
  for part in kitchen.items[id].parts {
    if part.is_garnish { found.add(:leave_off(part.id)) }
    served = part.stand_ins.filter(it => not kitchen.items[it].is_off_menu)
    clean = served.filter(it => spreads.all(marks => strongest(marks[it]) == :absent))
    if clean.first() is some(stand_in) {
      found.add(:swap(Swap { dish: id, line: part.id, stand_in }))
    }

    for tweak in all_tweaks(kitchen, spreads, part.id) { found.add(tweak) }
  }

  found.keys()
}

// The food that an order ends up with, and all else that could pass a mark to it.
data Plate { food: List<Id> = [], others: List<Id> = [] }

fn serve(kitchen: Kitchen, id: Id, order: [Tweak], edit plate: Plate) {
  item = kitchen.items[id]
  if item.kind != :dish { return plate.food.push(id) }
  if item.parts.is_empty() { plate.others.push(id) }
  plate.others.extend(item.equipment)
  for part in item.parts {
    if part.is_garnish and order.has(:leave_off(part.id)) { continue }
    match part.stand_ins.first_where(it => order.has(:swap(Swap {
      dish: id,
      line: part.id,
      stand_in: it,
    }))) {
      some(stand_in) => serve(kitchen, stand_in, [], edit plate)
      none => serve(kitchen, part.id, order, edit plate)
    }
  }
}

pub fn is_working(kitchen: Kitchen, spreads: [Spread], dish: Id, order: [Tweak]) -> Bool {
  var plate = Plate {}
  serve(kitchen, dish, order, edit plate)
  not plate.food.is_empty()
    and (plate.food + plate.others).all(id => spreads.all(marks => strongest(marks[id]) == :absent))
}

// Every order that could be suggested. It's empty just if nothing works.
pub fn good_orders(kitchen: Kitchen, spreads: [Spread], dish: Id) -> List<Set<Tweak>> {
  omissions = best_orders(kitchen, spreads, dish)
  if not omissions.is_empty() {
    return omissions.map(ids => Set.of(ids.map(id => Tweak.leave_off(id))))
  }

  working =
    subsets(all_tweaks(kitchen, spreads, dish)).filter(it => is_working(kitchen, spreads, dish, it))

  // No change can be dropped, or traded for changes inside the line that it takes off.
  good = working.filter(order => order.all(tweak => {
    inside = all_tweaks(kitchen, spreads, match tweak {
      :leave_off(id) => id
      :swap(swap) => swap.line
    })

    not working.any(other => other.all(it => it != tweak and (order.has(it) or inside.has(it))))
  }))

  expect good.is_empty() == working.is_empty()
  good.map(order => Set.of(order))
}

// The empty one is first.
pub fn subsets<T: Copy + Owned>(items: [T]) -> List<List<T>> {
  var found: List<List<T>> = [[]]
  for item in items { found = found + found.map(subset => subset + [item]) }
  found
}

// What a guest should read in the menu's cell.
pub fn menu_cell(kitchen: Kitchen, marks: Spread, dish: Id) -> Text {
  mark = strongest(marks[dish])
  doubt = if mark == :may_contain and marks[dish].has(:unknown) {
    ", and partly unknown"
  } else {
    ""
  }

  has_star = mark != :absent and not good_orders(kitchen, [marks], dish).is_empty()
  "{mark.title}{doubt}{if has_star { "*" } else { "" }}"
}

pub fn dishes_on_menu(kitchen: Kitchen) -> List<Id> {
  kitchen.all(:dish).filter(dish => not kitchen.items[dish].is_off_menu)
}

// A table as a guest reads it. The headings are those of the allergens.
pub data Table { headings: List<Text> = [], rows: List<TableRow> = [] }
pub data TableRow { name: Text = "", cells: List<Text> = [], notes: List<Text> = [] }

// It takes it that no item's name is part of another's, as in a drawn kitchen.
pub fn expect_menu_of(kitchen: Kitchen, table: Table) {
  expect table.headings == kitchen.tracked.map(allergen => Text(allergen.title))
  expect table.rows.map(row => row.name)
    == dishes_on_menu(kitchen).map(dish => kitchen.items[dish].name)

  spreads = kitchen.tracked.map(allergen => spread(kitchen, allergen))
  for i, dish in dishes_on_menu(kitchen) {
    row = table.rows[i]
    expect row.cells == spreads.map(marks => menu_cell(kitchen, marks, dish))
    for allergen in Allergen.all {
      notes = row.notes.filter(note => opening(note).contains(allergen.title.lower_ascii()))
      at = kitchen.tracked.find(allergen) else {
        expect notes.is_empty()
        continue
      }

      expect notes.size == if row.cells[at].ends_with("*") { 1 } else { 0 }
      for note in notes {
        expect good_orders(kitchen, [spreads[at]], dish)
          .any(order => is_note_for(kitchen, spreads, dish, order.keys(), note))
      }
    }
  }
}

// The part of a note that says which allergens it's for.
fn opening(note: Str) -> Text { note.cut_text(", replace ").0.cut_text(", leave off ").0 }

fn is_note_for(kitchen: Kitchen, spreads: [Spread], dish: Id, order: [Tweak], note: Str) -> Bool {
  (request, warnings) = note.cut('.')
  (replacing, leaving) = request.cut_text("leave off ")
  var left_off = List<Id>(), clauses = Set<Text>(), sentences = Set<Text>()
  for tweak in order {
    match tweak {
      :leave_off(id) => left_off.push(id)
      :swap(swap) => {
        place = if swap.dish == dish { "" } else { " in {kitchen.items[swap.dish].name}" }
        clauses.add(
          "{kitchen.items[swap.line].name} with {kitchen.items[swap.stand_in].name}{place}"
        )
        if warning(kitchen, spreads, swap.stand_in) is some(sentence) { sentences.add(sentence) }
      }
    }
  }

  named = kitchen.items.keys().filter(id => (leaving else "").contains(kitchen.items[id].name))
  said = replacing.split_text("replace ")
    .list()[1..]
    .map(it => Text(it.strip_suffix(", and ") else (it.strip_suffix(", ") else it)))
  warned = (warnings else "").split('.').list().map(it => Text(it.trim())).filter(it => it != "")
  named.sorted() == left_off.sorted()
    and said.sorted() == clauses.keys().sorted()
    and warned.sorted() == sentences.keys().sorted()
}

// `spreads` are those of the tracked allergens.
fn warning(kitchen: Kitchen, spreads: [Spread], stand_in: Id) -> Text? {
  var clauses = List<Text>()
  for (mark, verb) in [
    (Mark.contains, "contains"),
    (:may_contain, "may contain"),
    (:unknown, "is unknown for"),
  ] {
    var names = List<Text>()
    for at, allergen in kitchen.tracked {
      marks = spreads[at][stand_in]
      if marks.has(mark) and (mark == :contains or not marks.has(:contains)) {
        names.push(allergen.title.lower_ascii())
      }
    }

    if not names.is_empty() { clauses.push("{verb} {and_list(names)}") }
  }

  if clauses.is_empty() { none } else { "{kitchen.items[stand_in].name} {and_list(clauses)}" }
}

fn and_list(words: [Text]) -> Text {
  match words {
    [only] => only
    [first, second] => "{first} and {second}"
    else => "{words[0]}, {and_list(words[1..])}"
  }
}
