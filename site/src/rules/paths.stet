// Explains a mark, by the paths along which the allergen arrives.
import ./allergens { Allergen, Mark }
import ./findings { findings, own_mark }
import ./kitchen { Id, Kitchen }
import ./garnishes { garnishes_of }
import ./search { first_stop, next_stops, search }

// `steps` goes from the source toward the dish, and leaves the dish out. `mark` is what arrives,
// which is only a trace once it has crossed equipment.
pub data Path { source: Id, steps: List<Id>, mark: Mark }

// A shortest path from each source to each of an item's parts and equipment, the surest first.
pub fn paths_to(kitchen: Kitchen, id: Id, allergen: Allergen) -> List<Path> {
  var paths = List<Path>()
  own = own_mark(kitchen, id, allergen)
  if own != :absent { paths.push(Path { source: id, steps: [], mark: own }) }

  for entry in next_stops(kitchen, first_stop(kitchen, id), []) {
    for path in sources(kitchen, entry.id, allergen, []) {
      mark = if entry.way == :trace { as_trace(path.mark) } else { path.mark }
      paths.push(Path { source: path.source, steps: path.steps + [entry.id], mark })
    }
  }

  surest_first(paths)
}

// One path for each source. Its trace isn't worth listing if it's in the recipe as well.
fn sources(kitchen: Kitchen, id: Id, allergen: Allergen, left_off: [Id]) -> List<Path> {
  reach = search(kitchen, id, left_off)
  var best = Map<Id, Path>()
  for stop, route in reach {
    own = own_mark(kitchen, stop.id, allergen)
    is_trace = stop.way == :trace
    if own == :absent or (is_trace and best.has(stop.id)) { continue }
    mark = if is_trace { as_trace(own) } else { own }
    best[stop.id] = Path { source: stop.id, steps: route[1..].reversed(), mark }
  }

  best.values()
}

fn as_trace(mark: Mark) -> Mark {
  if mark == :contains { :may_contain } else { mark }
}

fn surest_first(paths: [Path]) -> List<Path> {
  paths.sorted_by(path => (Int(path.mark), path.steps.size))
}

// Garnishes that carry an allergen, and a path that would be left even without them.
pub data Obstacle { garnishes: List<Id>, path: Path }

// Says why an omission that looks as if it would help isn't suggested.
pub fn obstacle(kitchen: Kitchen, dish: Id, allergen: Allergen) -> Obstacle? {
  garnishes = garnishes_of(kitchen, dish)
  carriers = garnishes.filter(id => findings(kitchen, id, [allergen])[0].mark() != :absent)
  if carriers.is_empty() { return none }

  left = surest_first(sources(kitchen, dish, allergen, garnishes))
  Obstacle { garnishes: carriers, path: try left.first() }
}
