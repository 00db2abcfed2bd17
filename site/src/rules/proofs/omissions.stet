// Why leaving off the garnishes that must go is as good as any omission can be.
part of omissions

proof fn is_the_best_omission(kitchen: Kitchen, dish: Id, garnishes: [Id], avoided: [Allergen]) {
  require has_every_garnish(kitchen, dish, garnishes)

  spec chosen = must_go(kitchen, dish, garnishes, avoided)
  claim has_nothing_needless(kitchen, dish, chosen, avoided)
  claim is_free_of(kitchen, dish, chosen, avoided) == is_free_of(kitchen, dish, garnishes, avoided)
  claim works(kitchen, dish, chosen, avoided) or is_hopeless(kitchen, dish, avoided)

  carriers = carriers_among(kitchen, garnishes, avoided)
  prove every garnish in chosen {
    not is_free_of(kitchen, dish, chosen.filter(other => other != garnish), avoided)
  } by {
    more_is_freer(
      kitchen,
      dish,
      chosen.filter(other => other != garnish),
      carriers.filter(other => other != garnish),
      avoided,
    )
  }

  prove if is_free_of(kitchen, dish, garnishes, avoided) {
    is_free_of(kitchen, dish, chosen, avoided)
  } by {
    prove every route: Route {
      every allergen in avoided {
        if is_route(kitchen, route.ids, dish)
            and mark_at_end(kitchen, route.ids, allergen) != :absent {
          is_cut(kitchen, route.ids, chosen)
        }
      }
    } by {
      is_cut_at_a_carrier(kitchen, route.ids, garnishes, avoided, allergen)
      first_carrier_must_go(kitchen, dish, route.ids, garnishes, avoided)
    }
  }

  prove every other: List<Id> {
    if works(kitchen, dish, other, avoided) {
      is_free_of(kitchen, dish, garnishes, avoided) and leaves_food(kitchen, dish, chosen)
    }
  } by {
    prove every route: Route {
      if is_open_route(kitchen, route.ids, dish, other) { not is_cut(kitchen, route.ids, chosen) }
    } by {
      prove every i in 1..route.ids.size {
        not (chosen.has(route.ids[i]) and starts_with_dishes(kitchen, route.ids, i))
      } by {
        a_carrier_taints(kitchen, dish, route.ids, i, other, garnishes, avoided)
      }
    }
  }
}

proof fn more_is_freer(kitchen: Kitchen, dish: Id, fewer: [Id], more: [Id], avoided: [Allergen]) {
  require every id in fewer { more.has(id) }
  claim if is_free_of(kitchen, dish, fewer, avoided) { is_free_of(kitchen, dish, more, avoided) }
}

// The last garnish on a route brings the allergen, whatever else is left off.
proof fn is_cut_at_a_carrier(
  kitchen: Kitchen,
  route: [Id],
  garnishes: [Id],
  avoided: [Allergen],
  allergen: Allergen,
) {
  require route.size > 0 and is_route(kitchen, route, route[0])
  require avoided.has(allergen) and mark_at_end(kitchen, route, allergen) != :absent
  claim if is_cut(kitchen, route, garnishes) {
    is_cut(kitchen, route, carriers_among(kitchen, garnishes, avoided))
  }

  if route.size > 1 {
    is_cut_at_a_carrier(kitchen, route[1..], garnishes, avoided, allergen)
  }
}

// Nothing else that's left off comes before the first carrier on a route, so that one can't stay.
proof fn first_carrier_must_go(
  kitchen: Kitchen,
  dish: Id,
  route: [Id],
  garnishes: [Id],
  avoided: [Allergen],
) {
  require has_every_garnish(kitchen, dish, garnishes) and is_route(kitchen, route, dish)

  spec carriers = carriers_among(kitchen, garnishes, avoided)
  claim if is_cut(kitchen, route, carriers) {
    is_cut(kitchen, route, must_go(kitchen, dish, garnishes, avoided))
  }

  at = route.size - 1
  if at > 0 and is_cut(kitchen, route, carriers) {
    if is_cut(kitchen, route[..at], carriers) {
      first_carrier_must_go(kitchen, dish, route[..at], garnishes, avoided)
    } else {
      a_carrier_taints(
        kitchen,
        dish,
        route,
        at,
        carriers.filter(other => other != route[at]),
        garnishes,
        avoided,
      )
    }
  }
}

// An order isn't free of the allergens while a carrier is on its plate.
proof fn a_carrier_taints(
  kitchen: Kitchen,
  dish: Id,
  route: [Id],
  at: Int,
  left_off: [Id],
  garnishes: [Id],
  avoided: [Allergen],
) {
  require has_every_garnish(kitchen, dish, garnishes) and 0 <= at < route.size
  require is_open_route(kitchen, route, dish, left_off)
  claim if is_free_of(kitchen, dish, left_off, avoided) {
    is_free_of(kitchen, route[at], garnishes, avoided) or not starts_with_dishes(kitchen, route, at)
  }

  if is_free_of(kitchen, dish, left_off, avoided) and starts_with_dishes(kitchen, route, at) {
    prove every rest: Route {
      if is_open_route(kitchen, rest.ids, route[at], garnishes) {
        every allergen in avoided { mark_at_end(kitchen, rest.ids, allergen) == :absent }
      }
    } by {
      whole = Route { ids: route[..at] + rest.ids }.ids
      prove whole[at..] == rest.ids and whole[..at + 1] == route[..at + 1]
      prove is_route(kitchen, whole, dish)
      splits(kitchen, route, at, left_off)
      splits(kitchen, whole, at, left_off)

      prove every i in 1..rest.ids.size {
        if starts_with_dishes(kitchen, rest.ids, i)
            and routes.is_garnish_of(kitchen, rest.ids[i - 1], rest.ids[i]) {
          garnishes.has(rest.ids[i])
        }
      }

      prove not is_cut(kitchen, rest.ids, left_off)
    }
  }
}

// A route is cut if it's cut before some point, or if it's still on the plate and is cut after it.
proof fn splits(kitchen: Kitchen, route: [Id], at: Int, left_off: [Id]) {
  require 0 <= at < route.size
  claim is_cut(kitchen, route, left_off)
    == (is_cut(kitchen, route[..at + 1], left_off)
      or (starts_with_dishes(kitchen, route, at) and is_cut(kitchen, route[at..], left_off)))
}

proof fn is_equally_free(a: Kitchen, b: Kitchen, dish: Id, left_off: [Id], avoided: [Allergen]) {
  require have_same_recipes(a, b) and have_same_sources(a, b, dish)
  claim is_free_of(a, dish, left_off, avoided) == is_free_of(b, dish, left_off, avoided)
  claim leaves_food(a, dish, left_off) == leaves_food(b, dish, left_off)

  locality.have_same_routes(a, b, dish, left_off)
}
