// Walks a plate: the lines of a dish's recipe, and those of each dish that's served as part of it.
import ./kitchen { Id, Kitchen, Part, have_same_recipes }
import ./routes { Route, is_line_of, is_nesting, is_route, reaches, starts_with_dishes }

part proofs/plates

// All that an order of this dish is put together from, garnish or not.
pub fn plated_ids(kitchen: Kitchen, dish: Id) -> List<Id> {
  claim every id: Id { result.has(id) == is_line_of(kitchen, dish, id) }

  lines = plated_lines(kitchen, dish)
  proof are_lines(kitchen, dish, lines.size)
  prove every route: Route {
    if is_nesting(kitchen, route.ids, dish) {
      has_lines_of(kitchen, route.ids[route.ids.size - 1], lines)
    }
  } by {
    if route.ids.size > 0 {
      has_lines_along(kitchen, dish, lines, route.ids, route.ids.size - 1)
    }
  }

  lines.map(line => line.id)
}

// The lines of a dish's recipe, and then those of each dish in it, the outer ones first.
pub fn plated_lines(kitchen: Kitchen, dish: Id) -> List<Part> {
  claim has_lines_of(kitchen, dish, result)
  claim every line in result { has_lines_of(kitchen, line.id, result) }
  claim every line in result { reaches(kitchen, line.id, dish) } by {
    are_reached(kitchen, dish, result.size)
  }

  claim result == lines_after(kitchen, dish, result.size)

  var lines = plated_parts(kitchen, dish), done = 0
  while done < lines.size {
    invariant done <= lines.size and lines == lines_after(kitchen, dish, done)
    invariant has_lines_of(kitchen, dish, lines)
    invariant every i in 0..done { has_lines_of(kitchen, lines[i].id, lines) }

    lines += plated_parts(kitchen, lines[done].id).filter(line => not lines.has(line))
    done += 1
  }

  lines
}

fn plated_parts(kitchen: Kitchen, id: Id) -> List<Part> {
  if kitchen.is_a(id, :dish) { kitchen.items[id].parts } else { [] }
}

spec fn has_lines_of(kitchen: Kitchen, id: Id, lines: [Part]) -> Bool {
  not kitchen.is_a(id, :dish) or every line in kitchen.items[id].parts { lines.has(line) }
}

// What `plated_lines` has found after some passes of its loop.
spec fn lines_after(kitchen: Kitchen, dish: Id, passes: Int) -> [Part] {
  if passes <= 0 { return lines_of(kitchen, dish) }
  lines = lines_after(kitchen, dish, passes - 1)
  if passes > lines.size { return lines }
  lines + lines_of(kitchen, lines[passes - 1].id).filter(line => not lines.has(line))
}

spec fn lines_of(kitchen: Kitchen, id: Id) -> [Part] {
  if kitchen.is_a(id, :dish) { kitchen.items[id].parts } else { [] }
}
