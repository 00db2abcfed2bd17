// Finds everything that reaches an item, through its recipes and its shared equipment.
import ./kitchen { Id, Kitchen, Part }
import ./routes {
  Route, has_touched, is_cooked_in, is_link, is_open_route, is_taken_off, passes_equipment,
  starts_with_dishes,
}
import ./stand_ins { swaps_of }
import ./tweaks { Swap, Tweak }

part proofs/search

// How something gets to the plate: it's put there for this order, it's inside a batch that was made
// ahead, or it's a trace on shared equipment.
pub type Way = plated | batched | trace

pub data Stop { id: Id, way: Way }

// Each stop that was reached, with a shortest route to it.
pub type Reach = Map<Stop, List<Id>>

pub fn first_stop(kitchen: Kitchen, id: Id) -> Stop {
  Stop { id, way: if kitchen.is_a(id, :equipment) { :trace } else { :plated } }
}

// The stops that hand their allergens straight to this one.
pub fn next_stops(kitchen: Kitchen, stop: Stop, tweaks: [Tweak]) -> List<Stop> {
  claim every next: Stop { result.has(next) == follows(kitchen, stop, next, tweaks) }

  item = kitchen.items.get(stop.id) else return []
  if item.kind == :equipment {
    return touching(kitchen, stop.id).map(id => Stop { id, way: :trace })
  }

  way: Way = if stop.way == :plated and item.kind != :dish { :batched } else { stop.way }
  kept = item.parts.filter(part => not (way == :plated and is_gone(stop.id, part, tweaks)))
  kept.map(part => Stop { id: part.id, way }) + item.equipment.map(id => Stop { id, way: :trace })
}

// The recipes that are cooked in the equipment, and then the stand-ins that can be served in them.
fn touching(kitchen: Kitchen, equipment: Id) -> List<Id> {
  claim every id: Id {
    result.has(id) == (is_cooked_in(kitchen, id, equipment) or has_touched(kitchen, id, equipment))
  }

  users = kitchen.items.keys().filter(id => kitchen.items[id].equipment.has(equipment))
  prove every id: Id { users.has(id) == is_cooked_in(kitchen, id, equipment) }
  swaps = users.flat_map(id => swaps_of(kitchen, id))
  prove every swap in swaps {
    any user in users { routes.is_offered(kitchen, user, swap) }
  }

  prove every swap in swaps { has_touched(kitchen, swap.stand_in, equipment) } by {
    unfold has_touched(kitchen, swap.stand_in, equipment)
  }

  prove every user in users {
    every swap: Swap {
      if routes.is_offered(kitchen, user, swap) { swaps.has(swap) }
    }
  } by {
    prove swaps_of(kitchen, user).has(swap)
  }

  stand_ins = swaps.map(swap => swap.stand_in)
  prove every id: Id {
    if has_touched(kitchen, id, equipment) { stand_ins.has(id) }
  } by {
    prove every user: Id {
      every swap: Swap {
        if is_cooked_in(kitchen, user, equipment) and routes.is_offered(kitchen, user, swap) {
          stand_ins.has(swap.stand_in)
        }
      }
    } by {
      prove users.has(user) and swaps.has(swap)
    }

    unfold has_touched(kitchen, id, equipment)
  }

  users + stand_ins
}

fn is_gone(dish: Id, part: Part, tweaks: [Tweak]) -> Bool {
  tweaks.any(tweak => match tweak {
    :leave_off(garnish) => garnish == part.id and part.is_garnish
    :swap(swap) => swap.dish == dish and swap.line == part.id
  })
}

// A breadth-first search, for what's left of an order once `tweaks` have taken their lines off.
pub fn search(kitchen: Kitchen, start: Id, tweaks: [Tweak]) -> Reach {
  claim is_reach_of(kitchen, start, tweaks, result) by {
    prove every route: Route {
      if is_open_route(kitchen, route.ids, start, tweaks) {
        result.has(last_stop(kitchen, route.ids))
      }
    } by {
      misses_no_route(kitchen, route.ids, start, tweaks, result)
    }
  }

  first = first_stop(kitchen, start)
  var queue: List<Stop> = [first], reach = Reach(), done = 0
  reach[first] = [start]
  while done < queue.size {
    // Every stop that was found is in the queue with its route, and those before `done` are
    // explored.
    invariant reach.has(first) and every stop, _ in reach { queue.has(stop) }
    invariant every known, route in reach { leads_to(kitchen, route, start, tweaks, known) }
    invariant every i in 0..done { is_explored(kitchen, queue[i], tweaks, reach) }

    stop = copy queue[done]
    route_here = copy reach[stop]
    found = next_stops(kitchen, stop, tweaks)
    for at, next in found {
      invariant every known, _ in reach { queue.has(known) }
      invariant every i in 0..at { reach.has(found[i]) }

      if reach.has(next) { continue }
      proof extends_route(kitchen, route_here, start, tweaks, stop, next)
      reach[next] = route_here + [next.id]
      queue.push(next)
    }

    done += 1
  }

  reach
}

// Every open route's last stop is there, and every stop that's there has an open route.
pub spec fn is_reach_of(kitchen: Kitchen, start: Id, tweaks: [Tweak], reach: Reach) -> Bool {
  is_complete = every route: Route {
    if is_open_route(kitchen, route.ids, start, tweaks) { reach.has(last_stop(kitchen, route.ids)) }
  }

  is_complete and every stop, route in reach { leads_to(kitchen, route, start, tweaks, stop) }
}

// What `next_stops` has to return, in the terms of routes.stet.
spec fn follows(kitchen: Kitchen, stop: Stop, next: Stop, tweaks: [Tweak]) -> Bool {
  is_on_plate = stop.way == :plated and kitchen.is_a(stop.id, :dish)
  is_trace =
    stop.way == :trace or kitchen.is_a(stop.id, :equipment) or kitchen.is_a(next.id, :equipment)
  is_link(kitchen, stop.id, next.id)
    and next.way
      == (if is_trace { Way.trace } else if is_on_plate { Way.plated } else { Way.batched })
    and not (is_on_plate and is_taken_off(kitchen, tweaks, stop.id, next.id))
}

spec fn is_explored(kitchen: Kitchen, stop: Stop, tweaks: [Tweak], reach: Reach) -> Bool {
  every next: Stop {
    if follows(kitchen, stop, next, tweaks) { reach.has(next) }
  }
}

pub spec fn last_stop(kitchen: Kitchen, route: [Id]) -> Stop {
  id = route[route.size - 1]
  if passes_equipment(kitchen, route) { return Stop { id, way: :trace } }
  Stop {
    id,
    way: if starts_with_dishes(kitchen, route, route.size - 1) { :plated } else { :batched },
  }
}

pub spec fn leads_to(
  kitchen: Kitchen,
  route: [Id],
  start: Id,
  tweaks: [Tweak],
  stop: Stop,
) -> Bool {
  is_open_route(kitchen, route, start, tweaks) and stop == last_stop(kitchen, route)
}
