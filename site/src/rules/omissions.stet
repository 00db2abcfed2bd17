// Works out which garnishes to leave off an order, so that an allergen no longer reaches it.
import graph
import ./allergens { Allergen }
import ./findings { findings }
import ./kitchen { Id, Kitchen, Part }
import ./routes { is_open_route, mark_at_end }
import ./search { search }

// A dish's own garnishes, and then those of any dish that's served as part of it.
pub fn garnishes_of(kitchen: Kitchen, dish: Id) -> List<Id> {
  var garnishes = List<Id>()
  for id in graph.reachable([dish], outer => plated_parts(kitchen, outer).map(part => part.id)) {
    for part in plated_parts(kitchen, id) {
      if part.is_garnish and not garnishes.has(part.id) { garnishes.push(part.id) }
    }
  }

  garnishes
}

fn plated_parts(kitchen: Kitchen, id: Id) -> List<Part> {
  if kitchen.is_a(id, :dish) { kitchen.items[id].parts } else { [] }
}

fn is_clear(kitchen: Kitchen, dish: Id, allergens: [Allergen], left_off: [Id]) -> Bool {
  claim if result {
    every allergen in allergens { removes(kitchen, dish, left_off, allergen) }
  }

  findings(kitchen, dish, allergens, left_off).all(finding => finding.mark() == :absent)
}

// The garnishes to leave off so that all of these allergens are absent, with none that could stay.
// It's none if no omission would do, or if it would leave an empty plate.
pub fn omission(kitchen: Kitchen, dish: Id, allergens: [Allergen]) -> List<Id>? {
  claim if result is some(garnishes) {
    every allergen in allergens { removes(kitchen, dish, garnishes, allergen) }
  }

  candidates = garnishes_of(kitchen, dish)
  if not is_clear(kitchen, dish, allergens, candidates) { return none }

  // A side salad that's clear without its croutons only loses those, and isn't dropped.
  carriers = candidates.filter(garnish => not is_clear(kitchen, garnish, allergens, candidates))

  // There's no need to name a garnish of a side dish that's left off whole.
  var left_off = carriers
  for garnish in carriers {
    fewer = left_off.filter(other => other != garnish)
    if is_clear(kitchen, dish, allergens, fewer) { left_off = fewer }
  }

  if has_food(kitchen, dish, left_off) { left_off } else { none }
}

// A dish that's served as part of another isn't food in itself, since it may be all garnish.
fn has_food(kitchen: Kitchen, dish: Id, left_off: [Id]) -> Bool {
  search(kitchen, dish, left_off)
    .any((stop, _) => stop.way == :plated and not kitchen.is_a(stop.id, :dish))
}

// Every route that's left ends at something that's recorded as free of the allergen.
pub spec fn removes(kitchen: Kitchen, dish: Id, left_off: [Id], allergen: Allergen) -> Bool {
  every route: List<Id> {
    if is_open_route(kitchen, route, dish, left_off) {
      mark_at_end(kitchen, route, allergen) == :absent
    }
  }
}
