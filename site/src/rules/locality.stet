// Lemmas about two kitchens that have the same recipes, such as before and after a supplier change.
import ./allergens { Allergen }
import ./kitchen { Id, Kitchen, have_same_recipes }
import ./routes {
  Route, is_link, is_open_route, is_route, mark_at_end, passes_equipment, reaches,
  starts_with_dishes,
}
import ./tweaks { Tweak }

// All that reaches this item is marked alike in both.
pub spec fn have_same_sources(a: Kitchen, b: Kitchen, id: Id) -> Bool {
  every route: Route {
    every allergen: Allergen {
      if is_route(a, route.ids, id) {
        mark_at_end(a, route.ids, allergen) == mark_at_end(b, route.ids, allergen)
      }
    }
  }
}

pub proof fn have_same_routes(a: Kitchen, b: Kitchen, id: Id, tweaks: [Tweak]) {
  require have_same_recipes(a, b)
  claim every route: Route {
    is_open_route(a, route.ids, id, tweaks) == is_open_route(b, route.ids, id, tweaks)
  }

  claim every route: Route {
    if is_route(a, route.ids, id) {
      passes_equipment(a, route.ids) == passes_equipment(b, route.ids)
        and every count in 0..=route.ids.size {
          starts_with_dishes(a, route.ids, count) == starts_with_dishes(b, route.ids, count)
        }
    }
  }

  prove every to: Id {
    every from: Id {
      is_link(a, to, from) == is_link(b, to, from)
        and routes.is_taken_off(a, tweaks, to, from) == routes.is_taken_off(b, tweaks, to, from)
    }
  }

  prove every route: Route { is_route(a, route.ids, id) == is_route(b, route.ids, id) }
  prove every route: Route {
    if is_route(a, route.ids, id) {
      every count in 0..=route.ids.size {
        starts_with_dishes(a, route.ids, count) == starts_with_dishes(b, route.ids, count)
      }
    }
  }
}

pub proof fn holds_further_in(a: Kitchen, b: Kitchen, id: Id, inner: Id) {
  require have_same_sources(a, b, id) and reaches(a, inner, id)
  claim have_same_sources(a, b, inner)

  prove every start: Route {
    every rest: Route {
      every allergen: Allergen {
        if is_route(a, start.ids, id)
            and start.ids[start.ids.size - 1] == inner
            and is_route(a, rest.ids, inner) {
          mark_at_end(a, rest.ids, allergen) == mark_at_end(b, rest.ids, allergen)
        }
      }
    }
  } by {
    whole = Route { ids: start.ids[..start.ids.size - 1] + rest.ids }.ids
    prove mark_at_end(a, whole, allergen) == mark_at_end(b, whole, allergen)
  }
}
