// Lemmas about two kitchens that have the same recipes, such as before and after a supplier change.
import ./allergens { Allergen }
import ./kitchen { Id, Kitchen, have_same_recipes }
import ./routes {
  Route, has_touched, includes, is_cooked_in, is_line_of, is_link, is_nesting, is_offered,
  is_recorded, is_taken_off, is_open_route, is_route, mark_at_end, passes_equipment, reaches,
  starts_with_dishes,
}
import ./tweaks { Swap, Tweak }

// All that reaches this item is marked alike in both.
pub spec fn have_same_sources(a: Kitchen, b: Kitchen, id: Id) -> Bool {
  every route: Route {
    every allergen: Allergen {
      if is_route(a, route.ids, id) {
        mark_at_end(a, route.ids, allergen) == mark_at_end(b, route.ids, allergen)
      }
    }
  }
}

// So is all that reaches any stand-in that could be served in it.
pub spec fn have_same_plates(a: Kitchen, b: Kitchen, dish: Id) -> Bool {
  have_same_sources(a, b, dish) and every swap: Swap {
    if is_offered(a, dish, swap) { have_same_sources(a, b, swap.stand_in) }
  }
}

pub proof fn have_same_lines(a: Kitchen, b: Kitchen, dish: Id) {
  require have_same_recipes(a, b)
  claim every id: Id { is_line_of(a, dish, id) == is_line_of(b, dish, id) }
  claim every swap: Swap { is_offered(a, dish, swap) == is_offered(b, dish, swap) }

  prove every route: Route {
    is_nesting(a, route.ids, dish) == is_nesting(b, route.ids, dish)
  }
}

proof fn have_same_link(a: Kitchen, b: Kitchen, to: Id, from: Id) {
  require have_same_recipes(a, b)
  claim is_link(a, to, from) == is_link(b, to, from)

  prove every dish: Id {
    every swap: Swap { is_offered(a, dish, swap) == is_offered(b, dish, swap) }
  } by {
    have_same_lines(a, b, dish)
  }

  prove every dish: Id { is_cooked_in(a, dish, to) == is_cooked_in(b, dish, to) }
}

pub proof fn have_same_routes(a: Kitchen, b: Kitchen, id: Id, tweaks: [Tweak]) {
  require have_same_recipes(a, b)
  claim every route: Route {
    is_open_route(a, route.ids, id, tweaks) == is_open_route(b, route.ids, id, tweaks)
  }

  claim every route: Route {
    if is_route(a, route.ids, id) {
      passes_equipment(a, route.ids) == passes_equipment(b, route.ids)
        and every count in 0..=route.ids.size {
          starts_with_dishes(a, route.ids, count) == starts_with_dishes(b, route.ids, count)
        }
    }
  }

  prove every to: Id {
    every from: Id { is_link(a, to, from) == is_link(b, to, from) }
  } by {
    have_same_link(a, b, to, from)
  }

  prove every to: Id {
    every from: Id {
      is_taken_off(a, tweaks, to, from) == is_taken_off(b, tweaks, to, from)
    }
  }

  prove every route: Route {
    if is_route(a, route.ids, id) {
      every count in 0..=route.ids.size {
        starts_with_dishes(a, route.ids, count) == starts_with_dishes(b, route.ids, count)
      }
    }
  }
}

pub proof fn holds_further_in(a: Kitchen, b: Kitchen, id: Id, inner: Id) {
  require have_same_sources(a, b, id) and reaches(a, inner, id)
  claim have_same_sources(a, b, inner)

  prove every start: Route {
    every rest: Route {
      every allergen: Allergen {
        if is_route(a, start.ids, id)
            and start.ids[start.ids.size - 1] == inner
            and is_route(a, rest.ids, inner) {
          mark_at_end(a, rest.ids, allergen) == mark_at_end(b, rest.ids, allergen)
        }
      }
    }
  } by {
    whole = Route { ids: start.ids[..start.ids.size - 1] + rest.ids }.ids
    prove mark_at_end(a, whole, allergen) == mark_at_end(b, whole, allergen)
  }
}
