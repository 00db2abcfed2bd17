// Why taking off the lines that must go is as good as any order can be.
part of orders

pub spec fn are_all_needed(
  kitchen: Kitchen,
  dish: Id,
  tweaks: [Tweak],
  avoided: [Allergen],
) -> Bool {
  every tweak in tweaks {
    not is_free_of(kitchen, dish, tweaks.filter(other => other != tweak), avoided)
  }
}

// What must go clears the dish if all the candidates do, and none of it could stay.
pub proof fn must_go_is_enough(
  kitchen: Kitchen,
  dish: Id,
  candidates: [Tweak],
  avoided: [Allergen],
) {
  require is_unambiguous(kitchen, candidates)

  spec chosen = must_go(kitchen, dish, candidates, avoided)
  claim are_carriers(kitchen, candidates, chosen, avoided)
  claim are_all_needed(kitchen, dish, chosen, avoided)
  claim is_free_of(kitchen, dish, chosen, avoided) == is_free_of(kitchen, dish, candidates, avoided)

  carriers = carriers_among(kitchen, candidates, avoided)
  trims_safely(kitchen, dish, candidates, [], carriers, avoided)
  more_is_freer(kitchen, dish, chosen, candidates, avoided)
  prove if is_free_of(kitchen, dish, candidates, avoided) {
    is_free_of(kitchen, dish, carriers, avoided)
  } by {
    prove every route: Route {
      every allergen in avoided {
        if is_route(kitchen, route.ids, dish)
            and mark_at_end(kitchen, route.ids, allergen) != :absent {
          is_cut(kitchen, route.ids, carriers)
        }
      }
    } by {
      is_cut_at_a_carrier(kitchen, route.ids, candidates, avoided, allergen)
    }
  }
}

// Each is a candidate, whose line brings an allergen whatever is changed inside it.
pub spec fn are_carriers(
  kitchen: Kitchen,
  candidates: [Tweak],
  tweaks: [Tweak],
  avoided: [Allergen],
) -> Bool {
  every tweak in tweaks {
    candidates.has(tweak) and not is_free_of(kitchen, tweak.line(), candidates, avoided)
  }
}

// Dropping every carrier that isn't needed, all at once, opens no route.
pub proof fn trims_safely(
  kitchen: Kitchen,
  dish: Id,
  candidates: [Tweak],
  kept: [Tweak],
  carriers: [Tweak],
  avoided: [Allergen],
) {
  require is_unambiguous(kitchen, candidates)
    and are_carriers(kitchen, candidates, carriers, avoided)
  require every tweak in kept { candidates.has(tweak) }

  spec needed = needed_with(kitchen, dish, kept, carriers, avoided)
  claim every tweak in kept { needed.has(tweak) }
  claim every tweak in needed { kept.has(tweak) or carriers.has(tweak) }
  claim every tweak in needed {
    kept.has(tweak)
      or not is_free_of(kitchen, dish, needed.filter(other => other != tweak), avoided)
  }

  claim if is_free_of(kitchen, dish, carriers, avoided) {
    is_free_of(kitchen, dish, needed, avoided)
  }

  prove every tweak in needed {
    kept.has(tweak)
      or not is_free_of(kitchen, dish, needed.filter(other => other != tweak), avoided)
  } by {
    more_is_freer(
      kitchen,
      dish,
      needed.filter(other => other != tweak),
      kept + carriers.filter(other => other != tweak),
      avoided,
    )
  }

  prove every route: Route {
    if is_route(kitchen, route.ids, dish) and is_cut(kitchen, route.ids, carriers) {
      is_cut(kitchen, route.ids, needed)
    }
  } by {
    first_carrier_must_go(kitchen, dish, route.ids, candidates, kept, carriers, avoided)
  }
}

// Whatever some other order that's free of the allergens leaves on the plate, so does this one.
pub proof fn keeps_all_it_can(
  kitchen: Kitchen,
  dish: Id,
  candidates: [Tweak],
  other: [Tweak],
  avoided: [Allergen],
) {
  require covers(kitchen, dish, candidates, other) and is_free_of(kitchen, dish, other, avoided)

  spec chosen = must_go(kitchen, dish, candidates, avoided)
  claim is_free_of(kitchen, dish, candidates, avoided)
  claim every route: Route {
    if is_open_route(kitchen, route.ids, dish, other) {
      is_open_route(kitchen, route.ids, dish, chosen)
    }
  }

  prove are_carriers(kitchen, candidates, chosen, avoided)
  prove every route: Route {
    if is_open_route(kitchen, route.ids, dish, other) { not is_cut(kitchen, route.ids, chosen) }
  } by {
    prove every i in 1..route.ids.size {
      not (is_taken_off(kitchen, chosen, route.ids[i - 1], route.ids[i])
        and starts_with_dishes(kitchen, route.ids, i))
    } by {
      a_carrier_taints(kitchen, dish, route.ids, i, other, candidates, avoided)
    }
  }
}

pub proof fn more_is_freer(
  kitchen: Kitchen,
  dish: Id,
  fewer: [Tweak],
  more: [Tweak],
  avoided: [Allergen],
) {
  require every tweak in fewer { more.has(tweak) }
  claim if is_free_of(kitchen, dish, fewer, avoided) { is_free_of(kitchen, dish, more, avoided) }
}

// The last line that's taken off a route brings the allergen, whatever else is changed.
proof fn is_cut_at_a_carrier(
  kitchen: Kitchen,
  route: [Id],
  candidates: [Tweak],
  avoided: [Allergen],
  allergen: Allergen,
) {
  require route.size > 0 and is_route(kitchen, route, route[0])
  require avoided.has(allergen) and mark_at_end(kitchen, route, allergen) != :absent
  claim if is_cut(kitchen, route, candidates) {
    is_cut(kitchen, route, carriers_among(kitchen, candidates, avoided))
  }

  if route.size > 1 {
    is_cut_at_a_carrier(kitchen, route[1..], candidates, avoided, allergen)
  }
}

// Nothing else that's taken off comes before the first carrier on a route, so that one can't stay.
proof fn first_carrier_must_go(
  kitchen: Kitchen,
  dish: Id,
  route: [Id],
  candidates: [Tweak],
  kept: [Tweak],
  carriers: [Tweak],
  avoided: [Allergen],
) {
  require is_unambiguous(kitchen, candidates)
    and are_carriers(kitchen, candidates, carriers, avoided)
  require is_route(kitchen, route, dish) and every tweak in kept { candidates.has(tweak) }

  spec needed = needed_with(kitchen, dish, kept, carriers, avoided)
  claim if is_cut(kitchen, route, carriers) { is_cut(kitchen, route, needed) }

  at = route.size - 1
  if at > 0 and is_cut(kitchen, route, carriers) {
    if is_cut(kitchen, route[..at], carriers) {
      first_carrier_must_go(kitchen, dish, route[..at], candidates, kept, carriers, avoided)
    } else if not is_cut(kitchen, route, kept) {
      prove starts_with_dishes(kitchen, route, at)
        and is_taken_off(kitchen, carriers, route[at - 1], route[at])
      prove every tweak in carriers {
        if takes_off(kitchen, tweak, route[at - 1], route[at]) { needed.has(tweak) }
      } by {
        others = kept + carriers.filter(other => other != tweak)
        prove not is_taken_off(kitchen, others, route[at - 1], route[at])
        prove is_open_route(kitchen, route, dish, others)
        a_carrier_taints(kitchen, dish, route, at, others, candidates, avoided)
      }
    }
  }
}

// An order isn't free of the allergens while a carrier is on its plate.
proof fn a_carrier_taints(
  kitchen: Kitchen,
  dish: Id,
  route: [Id],
  at: Int,
  tweaks: [Tweak],
  candidates: [Tweak],
  avoided: [Allergen],
) {
  require covers(kitchen, dish, candidates, tweaks) and 0 <= at < route.size
  require is_open_route(kitchen, route, dish, tweaks)
  claim if is_free_of(kitchen, dish, tweaks, avoided) {
    is_free_of(kitchen, route[at], candidates, avoided)
      or not starts_with_dishes(kitchen, route, at)
  }

  if is_free_of(kitchen, dish, tweaks, avoided) and starts_with_dishes(kitchen, route, at) {
    prove every rest: Route {
      if is_open_route(kitchen, rest.ids, route[at], candidates) {
        every allergen in avoided { mark_at_end(kitchen, rest.ids, allergen) == :absent }
      }
    } by {
      whole = Route { ids: route[..at] + rest.ids }.ids
      prove whole[at..] == rest.ids and whole[..at + 1] == route[..at + 1]
      prove is_route(kitchen, whole, dish)
      splits(kitchen, route, at, tweaks)
      splits(kitchen, whole, at, tweaks)

      prove every i in 1..rest.ids.size {
        if starts_with_dishes(kitchen, rest.ids, i)
            and is_taken_off(kitchen, tweaks, rest.ids[i - 1], rest.ids[i]) {
          is_taken_off(kitchen, candidates, rest.ids[i - 1], rest.ids[i])
        }
      }

      prove not is_cut(kitchen, rest.ids, tweaks)
    }
  }
}

// A route is cut if it's cut before some point, or if it's still on the plate and is cut after it.
proof fn splits(kitchen: Kitchen, route: [Id], at: Int, tweaks: [Tweak]) {
  require 0 <= at < route.size
  claim is_cut(kitchen, route, tweaks)
    == (is_cut(kitchen, route[..at + 1], tweaks)
      or (starts_with_dishes(kitchen, route, at) and is_cut(kitchen, route[at..], tweaks)))
}

// A label that doesn't reach a dish has no say in what's taken off it.
pub proof fn ignores_other_labels(
  a: Kitchen,
  b: Kitchen,
  dish: Id,
  candidates: [Tweak],
  avoided: [Allergen],
) {
  require have_same_recipes(a, b) and have_same_sources(a, b, dish)
  require every tweak in candidates { reaches(a, tweak.line(), dish) }
  claim must_go(a, dish, candidates, avoided) == must_go(b, dish, candidates, avoided)

  prove every tweak in candidates {
    is_free_of(a, tweak.line(), candidates, avoided)
      == is_free_of(b, tweak.line(), candidates, avoided)
  } by {
    locality.holds_further_in(a, b, dish, tweak.line())
    is_equally_free(a, b, tweak.line(), candidates, avoided)
  }

  carriers = carriers_among(a, candidates, avoided)
  prove carriers == carriers_among(b, candidates, avoided)
  are_equally_needed(a, b, dish, [], carriers, avoided)
}

pub proof fn is_equally_free(
  a: Kitchen,
  b: Kitchen,
  dish: Id,
  tweaks: [Tweak],
  avoided: [Allergen],
) {
  require have_same_recipes(a, b) and have_same_sources(a, b, dish)
  claim is_free_of(a, dish, tweaks, avoided) == is_free_of(b, dish, tweaks, avoided)

  locality.have_same_routes(a, b, dish, tweaks)
}

pub proof fn is_equally_full(a: Kitchen, b: Kitchen, dish: Id, tweaks: [Tweak]) {
  require have_same_recipes(a, b)
  claim leaves_food(a, dish, tweaks) == leaves_food(b, dish, tweaks)
  claim every inner: Id {
    keeps(a, dish, tweaks, inner) == keeps(b, dish, tweaks, inner)
  }

  locality.have_same_routes(a, b, dish, tweaks)
}

pub proof fn are_equally_needed(
  a: Kitchen,
  b: Kitchen,
  dish: Id,
  kept: [Tweak],
  carriers: [Tweak],
  avoided: [Allergen],
) {
  require have_same_recipes(a, b) and have_same_sources(a, b, dish)
  claim needed_with(a, dish, kept, carriers, avoided)
    == needed_with(b, dish, kept, carriers, avoided)

  prove every tweak in carriers {
    is_free_of(a, dish, kept + carriers.filter(other => other != tweak), avoided)
      == is_free_of(b, dish, kept + carriers.filter(other => other != tweak), avoided)
  } by {
    is_equally_free(a, b, dish, kept + carriers.filter(other => other != tweak), avoided)
  }
}
