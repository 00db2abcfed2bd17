// Explains a mark, by the paths along which the allergen arrives.
import ./allergens { Allergen, Mark }
import ./findings { findings, own_mark }
import ./kitchen { Id, Kitchen }
import ./garnishes { omissions_of }
import ./search { Stop, first_stop, next_stops, search }
import ./stand_ins { SwappableLine, served_dishes, stand_ins_for, swappable_lines, swaps_of }
import ./suggestions { first_choices }
import ./tweaks { Tweak }

// `steps` goes from the source toward the dish, and leaves the dish out. `mark` is what arrives,
// which is only a trace once it has crossed equipment.
pub data Path { source: Id, steps: List<Id>, mark: Mark }

// A shortest path from each source to each of an item's parts and equipment, the surest first.
pub fn paths_to(kitchen: Kitchen, id: Id, allergen: Allergen) -> List<Path> {
  var paths = List<Path>()
  own = own_mark(kitchen, id, allergen)
  if own != :absent { paths.push(Path { source: id, steps: [], mark: own }) }

  for entry in Set.of(next_stops(kitchen, first_stop(kitchen, id), [])) {
    lead = steps_along(kitchen, [id, entry.id])
    for path in sources(kitchen, entry.id, allergen, []) {
      mark = if entry.way == :trace { as_trace(path.mark) } else { path.mark }
      paths.push(Path { source: path.source, steps: path.steps + lead, mark })
    }
  }

  surest_first(paths)
}

// One path for each source. Its trace isn't worth listing if it's in the recipe as well.
fn sources(kitchen: Kitchen, id: Id, allergen: Allergen, tweaks: [Tweak]) -> List<Path> {
  reach = search(kitchen, id, tweaks)
  var best = Map<Id, Path>()
  for stop, route in reach {
    own = own_mark(kitchen, stop.id, allergen)
    is_trace = stop.way == :trace
    if own == :absent or (is_trace and best.has(stop.id)) { continue }
    mark = if is_trace { as_trace(own) } else { own }
    best[stop.id] = Path { source: stop.id, steps: steps_along(kitchen, route), mark }
  }

  best.values()
}

// Turns a route into a path's steps. A route goes straight from equipment to a stand-in, and the
// steps have the dishes between them.
pub fn steps_along(kitchen: Kitchen, route: [Id]) -> List<Id> {
  var steps = List<Id>()
  for i in 1..route.size {
    (to, from) = (route[i - 1], route[i])
    if kitchen.is_a(to, :equipment) and not kitchen.items[from].equipment.has(to) {
      steps += dishes_between(kitchen, to, from)
    }

    steps.push(from)
  }

  steps.reversed()
}

// From a dish that's cooked in the equipment, inward to the one that lists the stand-in.
fn dishes_between(kitchen: Kitchen, equipment: Id, stand_in: Id) -> List<Id> {
  nestings = kitchen.users_of(equipment).flat_map(
    dish => swaps_of(kitchen, dish)
      .filter(swap => swap.stand_in == stand_in)
      .map(swap => nesting(kitchen, dish, swap.dish))
  )

  nestings.min_by(dishes => dishes.size) else panic("the search came that way")
}

// From a dish to one that's served as part of it, with both.
fn nesting(kitchen: Kitchen, dish: Id, inner: Id) -> List<Id> {
  if dish == inner { [dish] } else { search(kitchen, dish, [])[Stop { id: inner, way: :plated }] }
}

// What goes before a step's name. A dish only reaches itself by way of its equipment.
pub fn step_prefix(kitchen: Kitchen, end: Id, step: Id) -> Text {
  if step == end and kitchen.is_a(end, :dish) { "earlier orders of " } else { "" }
}

// As in "Cod through earlier orders of Fried cod through Fryer".
pub fn steps_in_words(kitchen: Kitchen, end: Id, steps: [Id]) -> Text {
  steps.map(step => step_prefix(kitchen, end, step) + kitchen.name_of(step)).join(" through ")
}

fn as_trace(mark: Mark) -> Mark {
  if mark == :contains { :may_contain } else { mark }
}

fn surest_first(paths: [Path]) -> List<Path> {
  paths.sorted_by(path => (Int(path.mark), path.steps.size))
}

// Garnishes that carry an allergen, and a path that would be left even without them.
pub data Obstacle { omissions: List<Tweak>, path: Path }

// Says why an omission that looks as if it would help isn't suggested.
pub fn obstacle(kitchen: Kitchen, dish: Id, allergen: Allergen) -> Obstacle? {
  omissions = omissions_of(kitchen, dish)
  carriers = omissions.filter(it => findings(kitchen, it.line(), [allergen])[0].mark() != :absent)
  if carriers.is_empty() { return none }

  left = surest_first(sources(kitchen, dish, allergen, omissions))
  Obstacle { omissions: carriers, path: try left.first() }
}

// A line that carries an allergen, and for each of its stand-ins, a path that would be left. Those
// that are off the menu need no other reason.
pub data FailedSwap { key line: SwappableLine, paths: Map<Id, Path>, off_menu: Set<Id> }

// Says why no swap is suggested, for a mark that has no suggestion.
pub fn failed_swaps(kitchen: Kitchen, dish: Id, allergen: Allergen) -> List<FailedSwap> {
  lines = swappable_lines(kitchen, dish)
  tweaks = first_choices(kitchen, lines, [allergen]) + omissions_of(kitchen, dish)
  var failed = List<FailedSwap>()
  for line in lines {
    if findings(kitchen, line.id, [allergen])[0].mark() == :absent { continue }

    // Everything else is changed too, so long as this line's dish stays on the plate.
    others = tweaks.filter(it => not served_dishes(kitchen, it.line()).has(line.dish))
    elsewhere = surest_first(sources(kitchen, dish, allergen, others))
    var paths = Map<Id, Path>(), off_menu = Set<Id>()
    for stand_in in stand_ins_for(kitchen, line.dish, line.id) {
      if kitchen.is_off_menu(stand_in) {
        off_menu.add(stand_in)
      } else if surest_first(sources(kitchen, stand_in, allergen, [])).first() is some(own) {
        lead = steps_along(kitchen, nesting(kitchen, dish, line.dish) + [stand_in])
        paths[stand_in] = Path { ..own, steps: own.steps + lead }
      } else if elsewhere.first() is some(path) {
        paths[stand_in] = path
      }
    }

    failed.push(FailedSwap { line, paths, off_menu })
  }

  failed
}
