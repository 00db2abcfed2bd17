// Why leaving off the garnishes that must go is as good as any omission can be.
part of omissions

proof fn is_the_best_omission(
  kitchen: Kitchen,
  dish: Id,
  candidates: [Tweak],
  avoided: [Allergen],
) {
  require has_every_omission(kitchen, dish, candidates)

  spec chosen = must_go(kitchen, dish, candidates, avoided)
  claim has_nothing_needless(kitchen, dish, chosen, avoided)
  claim is_free_of(kitchen, dish, chosen, avoided) == is_free_of(kitchen, dish, candidates, avoided)
  claim works(kitchen, dish, chosen, avoided) or no_omission_works(kitchen, dish, avoided)

  carriers = carriers_among(kitchen, candidates, avoided)
  prove every tweak in chosen {
    not is_free_of(kitchen, dish, chosen.filter(other => other != tweak), avoided)
  } by {
    more_is_freer(
      kitchen,
      dish,
      chosen.filter(other => other != tweak),
      carriers.filter(other => other != tweak),
      avoided,
    )
  }

  prove if is_free_of(kitchen, dish, candidates, avoided) {
    is_free_of(kitchen, dish, chosen, avoided)
  } by {
    prove every route: Route {
      every allergen in avoided {
        if is_route(kitchen, route.ids, dish)
            and mark_at_end(kitchen, route.ids, allergen) != :absent {
          is_cut(kitchen, route.ids, chosen)
        }
      }
    } by {
      is_cut_at_a_carrier(kitchen, route.ids, candidates, avoided, allergen)
      first_carrier_must_go(kitchen, dish, route.ids, candidates, avoided)
    }
  }

  prove every other: List<Tweak> {
    if only_omits(other) and works(kitchen, dish, other, avoided) {
      is_free_of(kitchen, dish, candidates, avoided) and leaves_food(kitchen, dish, chosen)
    }
  } by {
    prove every route: Route {
      if is_open_route(kitchen, route.ids, dish, other) { not is_cut(kitchen, route.ids, chosen) }
    } by {
      prove every i in 1..route.ids.size {
        not (is_taken_off(kitchen, chosen, route.ids[i - 1], route.ids[i])
          and starts_with_dishes(kitchen, route.ids, i))
      } by {
        a_carrier_taints(kitchen, dish, route.ids, i, other, candidates, avoided)
      }
    }
  }
}

proof fn more_is_freer(
  kitchen: Kitchen,
  dish: Id,
  fewer: [Tweak],
  more: [Tweak],
  avoided: [Allergen],
) {
  require every tweak in fewer { more.has(tweak) }
  claim if is_free_of(kitchen, dish, fewer, avoided) { is_free_of(kitchen, dish, more, avoided) }
}

// The last garnish on a route brings the allergen, whatever else is left off.
proof fn is_cut_at_a_carrier(
  kitchen: Kitchen,
  route: [Id],
  candidates: [Tweak],
  avoided: [Allergen],
  allergen: Allergen,
) {
  require route.size > 0 and is_route(kitchen, route, route[0])
  require avoided.has(allergen) and mark_at_end(kitchen, route, allergen) != :absent
  claim if is_cut(kitchen, route, candidates) {
    is_cut(kitchen, route, carriers_among(kitchen, candidates, avoided))
  }

  if route.size > 1 {
    is_cut_at_a_carrier(kitchen, route[1..], candidates, avoided, allergen)
  }
}

// Nothing else that's left off comes before the first carrier on a route, so that one can't stay.
proof fn first_carrier_must_go(
  kitchen: Kitchen,
  dish: Id,
  route: [Id],
  candidates: [Tweak],
  avoided: [Allergen],
) {
  require has_every_omission(kitchen, dish, candidates) and is_route(kitchen, route, dish)

  spec carriers = carriers_among(kitchen, candidates, avoided)
  claim if is_cut(kitchen, route, carriers) {
    is_cut(kitchen, route, must_go(kitchen, dish, candidates, avoided))
  }

  at = route.size - 1
  if at > 0 and is_cut(kitchen, route, carriers) {
    if is_cut(kitchen, route[..at], carriers) {
      first_carrier_must_go(kitchen, dish, route[..at], candidates, avoided)
    } else {
      a_carrier_taints(
        kitchen,
        dish,
        route,
        at,
        carriers.filter(other => other.line() != route[at]),
        candidates,
        avoided,
      )
    }
  }
}

// An order isn't free of the allergens while a carrier is on its plate.
proof fn a_carrier_taints(
  kitchen: Kitchen,
  dish: Id,
  route: [Id],
  at: Int,
  tweaks: [Tweak],
  candidates: [Tweak],
  avoided: [Allergen],
) {
  require covers(kitchen, dish, candidates, tweaks) and 0 <= at < route.size
  require is_open_route(kitchen, route, dish, tweaks)
  claim if is_free_of(kitchen, dish, tweaks, avoided) {
    is_free_of(kitchen, route[at], candidates, avoided)
      or not starts_with_dishes(kitchen, route, at)
  }

  if is_free_of(kitchen, dish, tweaks, avoided) and starts_with_dishes(kitchen, route, at) {
    prove every rest: Route {
      if is_open_route(kitchen, rest.ids, route[at], candidates) {
        every allergen in avoided { mark_at_end(kitchen, rest.ids, allergen) == :absent }
      }
    } by {
      whole = Route { ids: route[..at] + rest.ids }.ids
      prove whole[at..] == rest.ids and whole[..at + 1] == route[..at + 1]
      prove is_route(kitchen, whole, dish)
      splits(kitchen, route, at, tweaks)
      splits(kitchen, whole, at, tweaks)

      prove every i in 1..rest.ids.size {
        if starts_with_dishes(kitchen, rest.ids, i)
            and is_taken_off(kitchen, tweaks, rest.ids[i - 1], rest.ids[i]) {
          is_taken_off(kitchen, candidates, rest.ids[i - 1], rest.ids[i])
        }
      }

      prove not is_cut(kitchen, rest.ids, tweaks)
    }
  }
}

// A route is cut if it's cut before some point, or if it's still on the plate and is cut after it.
proof fn splits(kitchen: Kitchen, route: [Id], at: Int, tweaks: [Tweak]) {
  require 0 <= at < route.size
  claim is_cut(kitchen, route, tweaks)
    == (is_cut(kitchen, route[..at + 1], tweaks)
      or (starts_with_dishes(kitchen, route, at) and is_cut(kitchen, route[at..], tweaks)))
}

proof fn is_equally_free(a: Kitchen, b: Kitchen, dish: Id, tweaks: [Tweak], avoided: [Allergen]) {
  require have_same_recipes(a, b) and have_same_sources(a, b, dish)
  claim is_free_of(a, dish, tweaks, avoided) == is_free_of(b, dish, tweaks, avoided)
  claim leaves_food(a, dish, tweaks) == leaves_food(b, dish, tweaks)

  locality.have_same_routes(a, b, dish, tweaks)
}
