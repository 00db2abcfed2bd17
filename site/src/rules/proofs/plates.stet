// Why the walk finds every line of a plate, and nothing else.
part of plates

pub proof fn has_lines_along(kitchen: Kitchen, dish: Id, lines: [Part], route: [Id], at: Int) {
  require has_lines_of(kitchen, dish, lines)
  require every line in lines { has_lines_of(kitchen, line.id, lines) }
  require 0 <= at < route.size
  claim if is_route(kitchen, route, dish) and starts_with_dishes(kitchen, route, at + 1) {
    has_lines_of(kitchen, route[at], lines)
  }

  if at > 0 { has_lines_along(kitchen, dish, lines, route, at - 1) }
}

proof fn are_reached(kitchen: Kitchen, dish: Id, passes: Int) {
  claim every line in lines_after(kitchen, dish, passes) { reaches(kitchen, line.id, dish) }

  if passes <= 0 {
    prove is_route(kitchen, Route { ids: [dish] }.ids, dish)
    parts_are_reached(kitchen, dish, dish)
  } else {
    are_reached(kitchen, dish, passes - 1)

    // A pass only adds the parts of a line that was already reached.
    lines = lines_after(kitchen, dish, passes - 1)
    if passes <= lines.size { parts_are_reached(kitchen, dish, lines[passes - 1].id) }
  }
}

proof fn parts_are_reached(kitchen: Kitchen, dish: Id, id: Id) {
  require reaches(kitchen, id, dish)
  claim every line in lines_of(kitchen, id) { reaches(kitchen, line.id, dish) }

  prove every route: Route {
    every line in lines_of(kitchen, id) {
      if is_route(kitchen, route.ids, dish) and route.ids[route.ids.size - 1] == id {
        reaches(kitchen, line.id, dish)
      }
    }
  } by {
    prove is_route(kitchen, Route { ids: route.ids + [line.id] }.ids, dish)
  }
}

proof fn are_lines(kitchen: Kitchen, dish: Id, passes: Int) {
  claim every line in lines_after(kitchen, dish, passes) { is_line_of(kitchen, dish, line.id) }

  if passes <= 0 {
    prove is_nesting(kitchen, Route { ids: [dish] }.ids, dish) == kitchen.is_a(dish, :dish)
  } else {
    are_lines(kitchen, dish, passes - 1)
    lines = lines_after(kitchen, dish, passes - 1)
    if passes <= lines.size { parts_are_lines(kitchen, dish, lines[passes - 1].id) }
  }
}

proof fn parts_are_lines(kitchen: Kitchen, dish: Id, id: Id) {
  require is_line_of(kitchen, dish, id)
  claim every line in lines_of(kitchen, id) { is_line_of(kitchen, dish, line.id) }

  prove every route: Route {
    every line in lines_of(kitchen, id) {
      if is_nesting(kitchen, route.ids, dish)
          and routes.includes(kitchen, route.ids[route.ids.size - 1], id) {
        is_line_of(kitchen, dish, line.id)
      }
    }
  } by {
    longer = Route { ids: route.ids + [id] }.ids
    prove is_nesting(kitchen, longer, dish)
  }
}

pub proof fn is_on_the_plate(kitchen: Kitchen, dish: Id, inner: Id, line: Id) {
  require routes.is_served_in(kitchen, dish, inner) and routes.includes(kitchen, inner, line)
  claim reaches(kitchen, line, dish)

  prove is_route(kitchen, Route { ids: [dish] }.ids, dish)
  prove every route: Route {
    if is_nesting(kitchen, route.ids, dish)
        and routes.includes(kitchen, route.ids[route.ids.size - 1], inner) {
      reaches(kitchen, inner, dish)
    }
  } by {
    prove is_route(kitchen, Route { ids: route.ids + [inner] }.ids, dish)
  }

  parts_are_reached(kitchen, dish, inner)
}

// The lines and their order don't depend on any label.
pub proof fn ignores_labels(a: Kitchen, b: Kitchen, dish: Id) {
  require have_same_recipes(a, b)
  claim if plated_lines(a, dish) returns first and plated_lines(b, dish) returns second {
    first == second
  }

  claim if plated_ids(a, dish) returns first and plated_ids(b, dish) returns second {
    first == second
  }

  if plated_lines(a, dish) returns first and plated_lines(b, dish) returns second {
    most = max(first.size, second.size)
    prove every passes in 0..=most { lines_after(a, dish, passes) == lines_after(b, dish, passes) }
    prove every passes in first.size..=most { lines_after(a, dish, passes) == first }
    prove every passes in second.size..=most { lines_after(b, dish, passes) == second }
  }
}
