// Finds all that could be left off an order.
import ./kitchen { Id, Kitchen, Part, have_same_recipes }
import ./routes {
  Route, is_garnish_of, is_line_of, is_nesting, is_route, reaches, starts_with_dishes,
}
import ./tweaks { Tweak }

pub fn omissions_of(kitchen: Kitchen, dish: Id) -> List<Tweak> {
  claim has_every_omission(kitchen, dish, result)
  claim every tweak in result { reaches(kitchen, tweak.line(), dish) }

  garnishes_of(kitchen, dish).map(garnish => Tweak.leave_off(garnish))
}

// A dish's own garnishes, and then those of any dish that's served as part of it.
pub fn garnishes_of(kitchen: Kitchen, dish: Id) -> List<Id> {
  claim has_every_garnish(kitchen, dish, result)
  claim every garnish in result { reaches(kitchen, garnish, dish) }

  lines = plated_lines(kitchen, dish)
  prove every route: Route {
    every i in 1..route.ids.size {
      if is_route(kitchen, route.ids, dish)
          and starts_with_dishes(kitchen, route.ids, i)
          and is_garnish_of(kitchen, route.ids[i - 1], route.ids[i]) {
        lines.has(Part { id: route.ids[i], is_garnish: true })
      }
    }
  } by {
    has_lines_along(kitchen, dish, lines, route.ids, i - 1)
  }

  Set.of(lines.filter(line => line.is_garnish).map(line => line.id)).keys()
}

// All that an order of this dish is put together from, garnish or not.
pub fn plated_ids(kitchen: Kitchen, dish: Id) -> List<Id> {
  claim every id: Id { result.has(id) == is_line_of(kitchen, dish, id) }

  lines = plated_lines(kitchen, dish)
  proof are_lines(kitchen, dish, lines.size)
  prove every route: Route {
    if is_nesting(kitchen, route.ids, dish) {
      has_lines_of(kitchen, route.ids[route.ids.size - 1], lines)
    }
  } by {
    if route.ids.size > 0 {
      has_lines_along(kitchen, dish, lines, route.ids, route.ids.size - 1)
    }
  }

  lines.map(line => line.id)
}

// The lines of a dish's recipe, and then those of each dish in it, the outer ones first.
fn plated_lines(kitchen: Kitchen, dish: Id) -> List<Part> {
  claim has_lines_of(kitchen, dish, result)
  claim every line in result { has_lines_of(kitchen, line.id, result) }
  claim every line in result { reaches(kitchen, line.id, dish) } by {
    are_reached(kitchen, dish, result.size)
  }

  claim result == lines_after(kitchen, dish, result.size)

  var lines = plated_parts(kitchen, dish), done = 0
  while done < lines.size {
    invariant done <= lines.size and lines == lines_after(kitchen, dish, done)
    invariant has_lines_of(kitchen, dish, lines)
    invariant every i in 0..done { has_lines_of(kitchen, lines[i].id, lines) }

    lines += plated_parts(kitchen, lines[done].id).filter(line => not lines.has(line))
    done += 1
  }

  lines
}

fn plated_parts(kitchen: Kitchen, id: Id) -> List<Part> {
  if kitchen.is_a(id, :dish) { kitchen.items[id].parts } else { [] }
}

// Every garnish on the plate is there to be left off, and there are no swaps.
pub spec fn has_every_omission(kitchen: Kitchen, dish: Id, omissions: [Tweak]) -> Bool {
  (every tweak in omissions { not tweak.is_swap() }) and every route: Route {
    every i in 1..route.ids.size {
      if is_route(kitchen, route.ids, dish)
          and starts_with_dishes(kitchen, route.ids, i)
          and is_garnish_of(kitchen, route.ids[i - 1], route.ids[i]) {
        omissions.has(:leave_off(route.ids[i]))
      }
    }
  }
}

// Wherever a route from the dish could be cut, that garnish is in the list.
spec fn has_every_garnish(kitchen: Kitchen, dish: Id, garnishes: [Id]) -> Bool {
  every route: Route {
    every i in 1..route.ids.size {
      if is_route(kitchen, route.ids, dish)
          and starts_with_dishes(kitchen, route.ids, i)
          and is_garnish_of(kitchen, route.ids[i - 1], route.ids[i]) {
        garnishes.has(route.ids[i])
      }
    }
  }
}

spec fn has_lines_of(kitchen: Kitchen, id: Id, lines: [Part]) -> Bool {
  not kitchen.is_a(id, :dish) or every line in kitchen.items[id].parts { lines.has(line) }
}

proof fn has_lines_along(kitchen: Kitchen, dish: Id, lines: [Part], route: [Id], at: Int) {
  require has_lines_of(kitchen, dish, lines)
  require every line in lines { has_lines_of(kitchen, line.id, lines) }
  require 0 <= at < route.size
  claim if is_route(kitchen, route, dish) and starts_with_dishes(kitchen, route, at + 1) {
    has_lines_of(kitchen, route[at], lines)
  }

  if at > 0 { has_lines_along(kitchen, dish, lines, route, at - 1) }
}

// What `plated_lines` has found after some passes of its loop.
spec fn lines_after(kitchen: Kitchen, dish: Id, passes: Int) -> [Part] {
  if passes <= 0 { return lines_of(kitchen, dish) }
  lines = lines_after(kitchen, dish, passes - 1)
  if passes > lines.size { return lines }
  lines + lines_of(kitchen, lines[passes - 1].id).filter(line => not lines.has(line))
}

spec fn lines_of(kitchen: Kitchen, id: Id) -> [Part] {
  if kitchen.is_a(id, :dish) { kitchen.items[id].parts } else { [] }
}

proof fn are_reached(kitchen: Kitchen, dish: Id, passes: Int) {
  claim every line in lines_after(kitchen, dish, passes) { reaches(kitchen, line.id, dish) }

  if passes <= 0 {
    prove is_route(kitchen, Route { ids: [dish] }.ids, dish)
    parts_are_reached(kitchen, dish, dish)
  } else {
    are_reached(kitchen, dish, passes - 1)

    // A pass only adds the parts of a line that was already reached.
    lines = lines_after(kitchen, dish, passes - 1)
    if passes <= lines.size { parts_are_reached(kitchen, dish, lines[passes - 1].id) }
  }
}

proof fn parts_are_reached(kitchen: Kitchen, dish: Id, id: Id) {
  require reaches(kitchen, id, dish)
  claim every line in lines_of(kitchen, id) { reaches(kitchen, line.id, dish) }

  prove every route: Route {
    every line in lines_of(kitchen, id) {
      if is_route(kitchen, route.ids, dish) and route.ids[route.ids.size - 1] == id {
        reaches(kitchen, line.id, dish)
      }
    }
  } by {
    prove is_route(kitchen, Route { ids: route.ids + [line.id] }.ids, dish)
  }
}

proof fn are_lines(kitchen: Kitchen, dish: Id, passes: Int) {
  claim every line in lines_after(kitchen, dish, passes) { is_line_of(kitchen, dish, line.id) }

  if passes <= 0 {
    prove is_nesting(kitchen, Route { ids: [dish] }.ids, dish) == kitchen.is_a(dish, :dish)
  } else {
    are_lines(kitchen, dish, passes - 1)
    lines = lines_after(kitchen, dish, passes - 1)
    if passes <= lines.size { parts_are_lines(kitchen, dish, lines[passes - 1].id) }
  }
}

proof fn parts_are_lines(kitchen: Kitchen, dish: Id, id: Id) {
  require is_line_of(kitchen, dish, id)
  claim every line in lines_of(kitchen, id) { is_line_of(kitchen, dish, line.id) }

  prove every route: Route {
    every line in lines_of(kitchen, id) {
      if is_nesting(kitchen, route.ids, dish)
          and routes.includes(kitchen, route.ids[route.ids.size - 1], id) {
        is_line_of(kitchen, dish, line.id)
      }
    }
  } by {
    longer = Route { ids: route.ids + [id] }.ids
    prove is_nesting(kitchen, longer, dish)
  }
}

pub proof fn is_on_the_plate(kitchen: Kitchen, dish: Id, inner: Id, line: Id) {
  require routes.is_served_in(kitchen, dish, inner) and routes.includes(kitchen, inner, line)
  claim reaches(kitchen, line, dish)

  prove is_route(kitchen, Route { ids: [dish] }.ids, dish)
  prove every route: Route {
    if is_nesting(kitchen, route.ids, dish)
        and routes.includes(kitchen, route.ids[route.ids.size - 1], inner) {
      reaches(kitchen, inner, dish)
    }
  } by {
    prove is_route(kitchen, Route { ids: route.ids + [inner] }.ids, dish)
  }

  parts_are_reached(kitchen, dish, inner)
}

// The lines and their order don't depend on any label.
pub proof fn ignores_labels(a: Kitchen, b: Kitchen, dish: Id) {
  require have_same_recipes(a, b)
  claim if omissions_of(a, dish) returns first and omissions_of(b, dish) returns second {
    first == second
  }

  claim if plated_ids(a, dish) returns first and plated_ids(b, dish) returns second {
    first == second
  }

  if plated_lines(a, dish) returns first and plated_lines(b, dish) returns second {
    most = max(first.size, second.size)
    prove every passes in 0..=most { lines_after(a, dish, passes) == lines_after(b, dish, passes) }
    prove every passes in first.size..=most { lines_after(a, dish, passes) == first }
    prove every passes in second.size..=most { lines_after(b, dish, passes) == second }
  }
}
