// Finds everything that reaches an item, through its recipes and its shared equipment.
import ./kitchen { Id, Kitchen }
import ./routes {
  Route, is_garnish_of, is_link, is_open_route, passes_equipment, starts_with_dishes,
}
import ./stand_ins { swaps_of }

// How something gets to the plate: it's put there for this order, it's inside a batch that was made
// ahead, or it's a trace on shared equipment.
pub type Way = plated | batched | trace

pub data Stop { id: Id, way: Way }

// Each stop that was reached, with a shortest route to it.
pub type Reach = Map<Stop, List<Id>>

pub fn first_stop(kitchen: Kitchen, id: Id) -> Stop {
  Stop { id, way: if kitchen.is_a(id, :equipment) { :trace } else { :plated } }
}

// The stops that hand their allergens straight to this one.
pub fn next_stops(kitchen: Kitchen, stop: Stop, left_off: [Id]) -> List<Stop> {
  claim every next: Stop { result.has(next) == follows(kitchen, stop, next, left_off) }

  item = kitchen.items.get(stop.id) else return []
  if item.kind == :equipment {
    users = kitchen.items.keys().filter(id => kitchen.items[id].equipment.has(stop.id))
    stand_ins = users.flat_map(id => swaps_of(kitchen, id)).map(swap => swap.stand_in)
    return (users + stand_ins).map(id => Stop { id, way: :trace })
  }

  way: Way = if stop.way == :plated and item.kind != :dish { :batched } else { stop.way }
  kept =
    item.parts.filter(part => not (way == :plated and part.is_garnish and left_off.has(part.id)))
  kept.map(part => Stop { id: part.id, way }) + item.equipment.map(id => Stop { id, way: :trace })
}

// A breadth-first search, for an order that has the garnishes in `left_off` left off.
pub fn search(kitchen: Kitchen, start: Id, left_off: [Id]) -> Reach {
  claim is_reach_of(kitchen, start, left_off, result) by {
    prove every route: Route {
      if is_open_route(kitchen, route.ids, start, left_off) {
        result.has(last_stop(kitchen, route.ids))
      }
    } by {
      misses_no_route(kitchen, route.ids, start, left_off, result)
    }
  }

  first = first_stop(kitchen, start)
  var queue: List<Stop> = [first], reach = Reach(), done = 0
  reach[first] = [start]
  while done < queue.size {
    // Every stop that was found is in the queue with its route, and those before `done` are
    // explored.
    invariant reach.has(first) and every stop, _ in reach { queue.has(stop) }
    invariant every known, route in reach { leads_to(kitchen, route, start, left_off, known) }
    invariant every i in 0..done { is_explored(kitchen, queue[i], left_off, reach) }

    stop = copy queue[done]
    route_here = copy reach[stop]
    found = next_stops(kitchen, stop, left_off)
    for at, next in found {
      invariant every known, _ in reach { queue.has(known) }
      invariant every i in 0..at { reach.has(found[i]) }

      if reach.has(next) { continue }
      proof extends_route(kitchen, route_here, start, left_off, stop, next)
      reach[next] = route_here + [next.id]
      queue.push(next)
    }

    done += 1
  }

  reach
}

// Every open route's last stop is there, and every stop that's there has an open route.
pub spec fn is_reach_of(kitchen: Kitchen, start: Id, left_off: [Id], reach: Reach) -> Bool {
  is_complete = every route: Route {
    if is_open_route(kitchen, route.ids, start, left_off) {
      reach.has(last_stop(kitchen, route.ids))
    }
  }

  is_complete and every stop, route in reach { leads_to(kitchen, route, start, left_off, stop) }
}

// What `next_stops` has to return, in the terms of routes.stet.
spec fn follows(kitchen: Kitchen, stop: Stop, next: Stop, left_off: [Id]) -> Bool {
  is_on_plate = stop.way == :plated and kitchen.is_a(stop.id, :dish)
  is_trace =
    stop.way == :trace or kitchen.is_a(stop.id, :equipment) or kitchen.is_a(next.id, :equipment)
  is_link(kitchen, stop.id, next.id)
    and next.way
      == (if is_trace { Way.trace } else if is_on_plate { Way.plated } else { Way.batched })
    and not (is_on_plate and left_off.has(next.id) and is_garnish_of(kitchen, stop.id, next.id))
}

spec fn is_explored(kitchen: Kitchen, stop: Stop, left_off: [Id], reach: Reach) -> Bool {
  every next: Stop {
    if follows(kitchen, stop, next, left_off) { reach.has(next) }
  }
}

pub spec fn last_stop(kitchen: Kitchen, route: [Id]) -> Stop {
  id = route[route.size - 1]
  if passes_equipment(kitchen, route) { return Stop { id, way: :trace } }
  Stop {
    id,
    way: if starts_with_dishes(kitchen, route, route.size - 1) { :plated } else { :batched },
  }
}

pub spec fn leads_to(kitchen: Kitchen, route: [Id], start: Id, left_off: [Id], stop: Stop) -> Bool {
  is_open_route(kitchen, route, start, left_off) and stop == last_stop(kitchen, route)
}

proof fn extends_route(
  kitchen: Kitchen,
  route: [Id],
  start: Id,
  left_off: [Id],
  stop: Stop,
  next: Stop,
) {
  require leads_to(kitchen, route, start, left_off, stop) and follows(kitchen, stop, next, left_off)
  claim leads_to(kitchen, route + [next.id], start, left_off, next)

  longer = route + [next.id]
  prove every count in 0..=route.size {
    starts_with_dishes(kitchen, longer, count) == starts_with_dishes(kitchen, route, count)
  }
}

// Once every stop has been explored, each route's last stop follows from the one before it.
proof fn misses_no_route(kitchen: Kitchen, route: [Id], start: Id, left_off: [Id], reach: Reach) {
  require reach.has(first_stop(kitchen, start))
  require every stop, _ in reach { is_explored(kitchen, stop, left_off, reach) }
  claim if is_open_route(kitchen, route, start, left_off) { reach.has(last_stop(kitchen, route)) }

  if route.size > 1 and is_open_route(kitchen, route, start, left_off) {
    shorter = route[..route.size - 1]
    misses_no_route(kitchen, shorter, start, left_off, reach)
    prove is_open_route(kitchen, shorter, start, left_off)
    prove follows(kitchen, last_stop(kitchen, shorter), last_stop(kitchen, route), left_off)
  }
}
