// Judges an order that has some tweaks, whether omissions or swaps, and finds the fewest that keep
// an allergen from reaching it.
import ./allergens { Allergen }
import ./findings { findings }
import ./kitchen { Id, Kitchen, have_same_recipes }
import ./locality { have_same_sources }
import ./routes {
  Route, is_cut, is_dish, is_offered, is_open_route, is_route, is_taken_off, mark_at_end, reaches,
  starts_with_dishes, takes_off,
}
import ./search { Stop, search }
import ./tweaks { Swap, Tweak }

part proofs/orders

pub fn is_clear(kitchen: Kitchen, dish: Id, allergens: [Allergen], tweaks: [Tweak]) -> Bool {
  claim result == is_free_of(kitchen, dish, tweaks, allergens)

  findings(kitchen, dish, allergens, tweaks).all(finding => finding.mark() == :absent)
}

// A dish that's served as part of another isn't food in itself, since it may be all garnish. It is
// once it has a stand-in on it.
pub fn has_food(kitchen: Kitchen, dish: Id, tweaks: [Tweak]) -> Bool {
  claim result == leaves_food(kitchen, dish, tweaks)

  search(kitchen, dish, tweaks).any(
    (stop, _) => stop.way == :plated
      and (is_food(kitchen, stop.id) or has_stand_in(kitchen, tweaks, stop.id))
  )
}

pub fn is_on_plate(kitchen: Kitchen, dish: Id, tweaks: [Tweak], inner: Id) -> Bool {
  claim result == keeps(kitchen, dish, tweaks, inner)

  kitchen.is_a(inner, :dish) and search(kitchen, dish, tweaks).has(Stop { id: inner, way: :plated })
}

fn is_food(kitchen: Kitchen, id: Id) -> Bool {
  kitchen.is_a(id, :ingredient) or kitchen.is_a(id, :prep)
}

fn has_stand_in(kitchen: Kitchen, tweaks: [Tweak], dish: Id) -> Bool {
  kitchen.is_a(dish, :dish) and tweaks.any(tweak => tweak is :swap(swap) and swap.dish == dish)
}

// Those of the candidates that it takes to clear the dish, or none if even all of them don't.
pub fn fewest(
  kitchen: Kitchen,
  dish: Id,
  candidates: [Tweak],
  allergens: [Allergen],
) -> List<Tweak>? {
  claim (result is not none) == is_free_of(kitchen, dish, candidates, allergens)
  claim if result is some(tweaks) { tweaks == must_go(kitchen, dish, candidates, allergens) }

  if not is_clear(kitchen, dish, allergens, candidates) { return none }

  // A side salad that's clear without its croutons only loses those, and isn't dropped.
  carriers = candidates.filter(tweak => not is_clear(kitchen, tweak.line(), allergens, candidates))

  trimmed(kitchen, dish, [], carriers, allergens)
}

// `kept`, and the carriers that are needed too. There's no need to change a side dish that's taken
// off whole.
pub fn trimmed(
  kitchen: Kitchen,
  dish: Id,
  kept: [Tweak],
  carriers: [Tweak],
  allergens: [Allergen],
) -> List<Tweak> {
  claim result == needed_with(kitchen, dish, kept, carriers, allergens)

  kept + carriers.filter(tweak => {
    not is_clear(kitchen, dish, allergens, kept + carriers.filter(other => other != tweak))
  })
}

// Every route that's left ends at something that's recorded as free of the allergen.
pub spec fn removes(kitchen: Kitchen, dish: Id, tweaks: [Tweak], allergen: Allergen) -> Bool {
  every route: Route {
    if is_open_route(kitchen, route.ids, dish, tweaks) {
      mark_at_end(kitchen, route.ids, allergen) == :absent
    }
  }
}

pub spec fn is_free_of(kitchen: Kitchen, dish: Id, tweaks: [Tweak], avoided: [Allergen]) -> Bool {
  every allergen in avoided { removes(kitchen, dish, tweaks, allergen) }
}

// The inner dish is still served as part of this one.
pub spec fn keeps(kitchen: Kitchen, dish: Id, tweaks: [Tweak], inner: Id) -> Bool {
  any route: Route {
    is_open_route(kitchen, route.ids, dish, tweaks)
      and starts_with_dishes(kitchen, route.ids, route.ids.size)
      and route.ids[route.ids.size - 1] == inner
  }
}

// An ingredient, a prep or a stand-in is on the plate.
pub spec fn leaves_food(kitchen: Kitchen, dish: Id, tweaks: [Tweak]) -> Bool {
  any route: Route {
    is_open_route(kitchen, route.ids, dish, tweaks) and ends_at_food(kitchen, route.ids, tweaks)
  }
}

spec fn ends_at_food(kitchen: Kitchen, route: [Id], tweaks: [Tweak]) -> Bool {
  end = route[route.size - 1]
  starts_with_dishes(kitchen, route, route.size - 1)
    and ((kitchen.items.get(end) is some(item) and item.kind is :ingredient | :prep)
      or (is_dish(kitchen, end)
        and any tweak in tweaks { tweak is :swap(swap) and swap.dish == end }))
}

// The cook has recorded it and still serves its stand-in, which is free of the allergens as its
// recipe stands.
pub spec fn is_safe(kitchen: Kitchen, dish: Id, swap: Swap, avoided: [Allergen]) -> Bool {
  is_offered(kitchen, dish, swap)
    and not kitchen.is_off_menu(swap.stand_in)
    and is_free_of(kitchen, swap.stand_in, [], avoided)
}

pub spec fn works(kitchen: Kitchen, dish: Id, tweaks: [Tweak], avoided: [Allergen]) -> Bool {
  is_free_of(kitchen, dish, tweaks, avoided)
    and leaves_food(kitchen, dish, tweaks)
    and every tweak in tweaks {
      if tweak is :swap(swap) { is_safe(kitchen, dish, swap, avoided) }
    }
}

// Without any one of them the allergen is back, or else that was the swap which filled the plate.
pub spec fn has_nothing_needless(
  kitchen: Kitchen,
  dish: Id,
  tweaks: [Tweak],
  avoided: [Allergen],
) -> Bool {
  every tweak in tweaks {
    rest = tweaks.filter(other => other != tweak)
    not is_free_of(kitchen, dish, rest, avoided)
      or (tweak.is_swap() and not leaves_food(kitchen, dish, rest))
  }
}

// Wherever these tweaks cut a route from the dish, so do the candidates.
pub spec fn covers(kitchen: Kitchen, dish: Id, candidates: [Tweak], tweaks: [Tweak]) -> Bool {
  every route: Route {
    every i in 1..route.ids.size {
      if is_route(kitchen, route.ids, dish)
          and starts_with_dishes(kitchen, route.ids, i)
          and is_taken_off(kitchen, tweaks, route.ids[i - 1], route.ids[i]) {
        is_taken_off(kitchen, candidates, route.ids[i - 1], route.ids[i])
      }
    }
  }
}

// No line is taken off in two ways.
pub spec fn is_unambiguous(kitchen: Kitchen, tweaks: [Tweak]) -> Bool {
  every a in tweaks {
    every b in tweaks {
      every recipe: Id {
        a == b
          or not (takes_off(kitchen, a, recipe, a.line())
            and takes_off(kitchen, b, recipe, a.line()))
      }
    }
  }
}

spec fn carriers_among(kitchen: Kitchen, candidates: [Tweak], avoided: [Allergen]) -> [Tweak] {
  candidates.filter(tweak => not is_free_of(kitchen, tweak.line(), candidates, avoided))
}

// Several orders may work, and this says which one is chosen.
pub spec fn must_go(
  kitchen: Kitchen,
  dish: Id,
  candidates: [Tweak],
  avoided: [Allergen],
) -> [Tweak] {
  needed_with(kitchen, dish, [], carriers_among(kitchen, candidates, avoided), avoided)
}

pub spec fn needed_with(
  kitchen: Kitchen,
  dish: Id,
  kept: [Tweak],
  carriers: [Tweak],
  avoided: [Allergen],
) -> [Tweak] {
  kept + carriers.filter(tweak => {
    not is_free_of(kitchen, dish, kept + carriers.filter(other => other != tweak), avoided)
  })
}
