// Works out which garnishes to leave off an order, so that an allergen no longer reaches it.
import ./allergens { Allergen }
import ./kitchen { Id, Kitchen, Part, have_same_recipes }
import ./orders {
  are_all_needed, fewest, has_food, has_nothing_needless, is_free_of, leaves_food, must_go, works,
}
import ./plates { plated_lines }
import ./routes { Route, is_garnish_of, is_route, reaches, starts_with_dishes }
import ./tweaks { Tweak }

part proofs/garnishes

// The garnishes to leave off so that all of these allergens are absent, with none that could stay.
// It's none if no omission would do, or if it would leave an empty plate.
pub fn omission(kitchen: Kitchen, dish: Id, allergens: [Allergen]) -> List<Tweak>? {
  claim if result is some(tweaks) {
    only_omits(tweaks) and works(kitchen, dish, tweaks, allergens)
  }

  claim if result is some(tweaks) { has_nothing_needless(kitchen, dish, tweaks, allergens) }
  claim if result is none { no_omission_works(kitchen, dish, allergens) }
  claim omissions_of(kitchen, dish) returns _
  claim if omissions_of(kitchen, dish) returns omissions {
    chosen = must_go(kitchen, dish, omissions, allergens)
    match result {
      some(tweaks) => tweaks == chosen
      none => not works(kitchen, dish, chosen, allergens)
    }
  }

  omissions = omissions_of(kitchen, dish)
  proof is_the_best_omission(kitchen, dish, omissions, allergens)
  tweaks = try fewest(kitchen, dish, omissions, allergens)
  if has_food(kitchen, dish, tweaks) { tweaks } else { none }
}

// All that could be left off an order.
pub fn omissions_of(kitchen: Kitchen, dish: Id) -> List<Tweak> {
  claim has_every_omission(kitchen, dish, result)
  claim every tweak in result { reaches(kitchen, tweak.line(), dish) }

  garnishes_of(kitchen, dish).map(garnish => Tweak.leave_off(garnish))
}

// A dish's own garnishes, and then those of any dish that's served as part of it.
pub fn garnishes_of(kitchen: Kitchen, dish: Id) -> List<Id> {
  claim has_every_garnish(kitchen, dish, result)
  claim every garnish in result { reaches(kitchen, garnish, dish) }

  lines = plated_lines(kitchen, dish)
  prove every route: Route {
    every i in 1..route.ids.size {
      if is_route(kitchen, route.ids, dish)
          and starts_with_dishes(kitchen, route.ids, i)
          and is_garnish_of(kitchen, route.ids[i - 1], route.ids[i]) {
        lines.has(Part { id: route.ids[i], is_garnish: true })
      }
    }
  } by {
    plates.has_lines_along(kitchen, dish, lines, route.ids, i - 1)
  }

  Set.of(lines.filter(line => line.is_garnish).map(line => line.id)).keys()
}

pub spec fn only_omits(tweaks: [Tweak]) -> Bool {
  every tweak in tweaks { not tweak.is_swap() }
}

pub spec fn no_omission_works(kitchen: Kitchen, dish: Id, avoided: [Allergen]) -> Bool {
  every tweaks: List<Tweak> {
    not (only_omits(tweaks) and works(kitchen, dish, tweaks, avoided))
  }
}

// Every garnish on the plate is there to be left off, and there are no swaps.
pub spec fn has_every_omission(kitchen: Kitchen, dish: Id, omissions: [Tweak]) -> Bool {
  (every tweak in omissions { not tweak.is_swap() }) and every route: Route {
    every i in 1..route.ids.size {
      if is_route(kitchen, route.ids, dish)
          and starts_with_dishes(kitchen, route.ids, i)
          and is_garnish_of(kitchen, route.ids[i - 1], route.ids[i]) {
        omissions.has(:leave_off(route.ids[i]))
      }
    }
  }
}

// Wherever a route from the dish could be cut, that garnish is in the list.
spec fn has_every_garnish(kitchen: Kitchen, dish: Id, garnishes: [Id]) -> Bool {
  every route: Route {
    every i in 1..route.ids.size {
      if is_route(kitchen, route.ids, dish)
          and starts_with_dishes(kitchen, route.ids, i)
          and is_garnish_of(kitchen, route.ids[i - 1], route.ids[i]) {
        garnishes.has(route.ids[i])
      }
    }
  }
}
