// Finds all that could be left off an order.
import ./kitchen { Id, Kitchen, Part }
import ./routes { Route, is_garnish_of, is_route, starts_with_dishes }

// A dish's own garnishes, and then those of any dish that's served as part of it.
pub fn garnishes_of(kitchen: Kitchen, dish: Id) -> List<Id> {
  claim has_every_garnish(kitchen, dish, result)

  lines = plated_lines(kitchen, dish)
  prove every route: Route {
    every i in 1..route.ids.size {
      if is_route(kitchen, route.ids, dish)
          and starts_with_dishes(kitchen, route.ids, i)
          and is_garnish_of(kitchen, route.ids[i - 1], route.ids[i]) {
        lines.has(Part { id: route.ids[i], is_garnish: true })
      }
    }
  } by {
    has_lines_along(kitchen, dish, lines, route.ids, i - 1)
  }

  Set.of(lines.filter(line => line.is_garnish).map(line => line.id)).keys()
}

// The lines of a dish's recipe, and then those of each dish in it, the outer ones first.
fn plated_lines(kitchen: Kitchen, dish: Id) -> List<Part> {
  claim has_lines_of(kitchen, dish, result)
  claim every line in result { has_lines_of(kitchen, line.id, result) }

  var lines = plated_parts(kitchen, dish), done = 0
  while done < lines.size {
    invariant has_lines_of(kitchen, dish, lines)
    invariant every i in 0..done { has_lines_of(kitchen, lines[i].id, lines) }

    lines += plated_parts(kitchen, lines[done].id).filter(line => not lines.has(line))
    done += 1
  }

  lines
}

fn plated_parts(kitchen: Kitchen, id: Id) -> List<Part> {
  if kitchen.is_a(id, :dish) { kitchen.items[id].parts } else { [] }
}

// Wherever a route from the dish could be cut, that garnish is in the list.
pub spec fn has_every_garnish(kitchen: Kitchen, dish: Id, garnishes: [Id]) -> Bool {
  every route: Route {
    every i in 1..route.ids.size {
      if is_route(kitchen, route.ids, dish)
          and starts_with_dishes(kitchen, route.ids, i)
          and is_garnish_of(kitchen, route.ids[i - 1], route.ids[i]) {
        garnishes.has(route.ids[i])
      }
    }
  }
}

spec fn has_lines_of(kitchen: Kitchen, id: Id, lines: [Part]) -> Bool {
  not kitchen.is_a(id, :dish) or every line in kitchen.items[id].parts { lines.has(line) }
}

proof fn has_lines_along(kitchen: Kitchen, dish: Id, lines: [Part], route: [Id], at: Int) {
  require has_lines_of(kitchen, dish, lines)
  require every line in lines { has_lines_of(kitchen, line.id, lines) }
  require 0 <= at < route.size
  claim if is_route(kitchen, route, dish) and starts_with_dishes(kitchen, route, at + 1) {
    has_lines_of(kitchen, route[at], lines)
  }

  if at > 0 { has_lines_along(kitchen, dish, lines, route, at - 1) }
}
