// Works out which garnishes to leave off an order, so that an allergen no longer reaches it.
import ./allergens { Allergen }
import ./findings { findings }
import ./garnishes { garnishes_of, has_every_garnish }
import ./kitchen { Id, Kitchen, have_same_recipes }
import ./locality { have_same_sources }
import ./routes { Route, is_cut, is_open_route, is_route, mark_at_end, reaches, starts_with_dishes }
import ./search { search }

part proofs/omissions

fn is_clear(kitchen: Kitchen, dish: Id, allergens: [Allergen], left_off: [Id]) -> Bool {
  claim result == is_free_of(kitchen, dish, left_off, allergens)

  findings(kitchen, dish, allergens, left_off).all(finding => finding.mark() == :absent)
}

// A dish that's served as part of another isn't food in itself, since it may be all garnish.
fn has_food(kitchen: Kitchen, dish: Id, left_off: [Id]) -> Bool {
  claim result == leaves_food(kitchen, dish, left_off)

  search(kitchen, dish, left_off)
    .any((stop, _) => stop.way == :plated and is_food(kitchen, stop.id))
}

fn is_food(kitchen: Kitchen, id: Id) -> Bool {
  kitchen.is_a(id, :ingredient) or kitchen.is_a(id, :prep)
}

// The garnishes to leave off so that all of these allergens are absent, with none that could stay.
// It's none if no omission would do, or if it would leave an empty plate.
pub fn omission(kitchen: Kitchen, dish: Id, allergens: [Allergen]) -> List<Id>? {
  claim if result is some(left_off) { works(kitchen, dish, left_off, allergens) }
  claim if result is some(left_off) { has_nothing_needless(kitchen, dish, left_off, allergens) }
  claim if result is none { is_hopeless(kitchen, dish, allergens) }
  claim if garnishes_of(kitchen, dish) returns garnishes {
    (result else []) == suggested(kitchen, dish, garnishes, allergens)
  }

  candidates = garnishes_of(kitchen, dish)
  proof is_the_best_omission(kitchen, dish, candidates, allergens)
  if not is_clear(kitchen, dish, allergens, candidates) { return none }

  // A side salad that's clear without its croutons only loses those, and isn't dropped.
  carriers = candidates.filter(garnish => not is_clear(kitchen, garnish, allergens, candidates))
  prove carriers == carriers_among(kitchen, candidates, allergens)

  // There's no need to name a garnish of a side dish that's left off whole.
  left_off = carriers.filter(garnish => {
    not is_clear(kitchen, dish, allergens, carriers.filter(other => other != garnish))
  })

  prove left_off == must_go(kitchen, dish, candidates, allergens)

  if has_food(kitchen, dish, left_off) { left_off } else { none }
}

// Every route that's left ends at something that's recorded as free of the allergen.
pub spec fn removes(kitchen: Kitchen, dish: Id, left_off: [Id], allergen: Allergen) -> Bool {
  every route: Route {
    if is_open_route(kitchen, route.ids, dish, left_off) {
      mark_at_end(kitchen, route.ids, allergen) == :absent
    }
  }
}

pub spec fn is_free_of(kitchen: Kitchen, dish: Id, left_off: [Id], avoided: [Allergen]) -> Bool {
  every allergen in avoided { removes(kitchen, dish, left_off, allergen) }
}

// An ingredient or a prep is still on the plate.
pub spec fn leaves_food(kitchen: Kitchen, dish: Id, left_off: [Id]) -> Bool {
  any route: Route {
    is_open_route(kitchen, route.ids, dish, left_off) and ends_at_food(kitchen, route.ids)
  }
}

spec fn ends_at_food(kitchen: Kitchen, route: [Id]) -> Bool {
  starts_with_dishes(kitchen, route, route.size - 1)
    and kitchen.items.get(route[route.size - 1]) is some(item)
    and item.kind is :ingredient | :prep
}

pub spec fn works(kitchen: Kitchen, dish: Id, left_off: [Id], avoided: [Allergen]) -> Bool {
  is_free_of(kitchen, dish, left_off, avoided) and leaves_food(kitchen, dish, left_off)
}

pub spec fn is_hopeless(kitchen: Kitchen, dish: Id, avoided: [Allergen]) -> Bool {
  every left_off: List<Id> { not works(kitchen, dish, left_off, avoided) }
}

pub spec fn has_nothing_needless(
  kitchen: Kitchen,
  dish: Id,
  left_off: [Id],
  avoided: [Allergen],
) -> Bool {
  every garnish in left_off {
    not is_free_of(kitchen, dish, left_off.filter(other => other != garnish), avoided)
  }
}

spec fn carriers_among(kitchen: Kitchen, garnishes: [Id], avoided: [Allergen]) -> [Id] {
  garnishes.filter(garnish => not is_free_of(kitchen, garnish, garnishes, avoided))
}

// Several omissions may work, and this says which one is chosen.
pub spec fn suggested(kitchen: Kitchen, dish: Id, garnishes: [Id], avoided: [Allergen]) -> [Id] {
  chosen = must_go(kitchen, dish, garnishes, avoided)
  if works(kitchen, dish, chosen, avoided) { chosen } else { [] }
}

spec fn must_go(kitchen: Kitchen, dish: Id, garnishes: [Id], avoided: [Allergen]) -> [Id] {
  carriers = carriers_among(kitchen, garnishes, avoided)
  carriers.filter(garnish => {
    not is_free_of(kitchen, dish, carriers.filter(other => other != garnish), avoided)
  })
}

// There's nothing to suggest for a dish that's free as it's served, or isn't free even when it's
// bare.
pub proof fn can_be_skipped(kitchen: Kitchen, dish: Id, garnishes: [Id], avoided: [Allergen]) {
  require has_every_garnish(kitchen, dish, garnishes)
  claim is_free_of(kitchen, dish, garnishes, avoided) or is_hopeless(kitchen, dish, avoided)
  claim if is_free_of(kitchen, dish, [], avoided)
      or not is_free_of(kitchen, dish, garnishes, avoided) {
    suggested(kitchen, dish, garnishes, avoided).size == 0
  }

  is_the_best_omission(kitchen, dish, garnishes, avoided)
  chosen = must_go(kitchen, dish, garnishes, avoided)
  if chosen.size > 0 {
    more_is_freer(kitchen, dish, [], chosen.filter(other => other != chosen[0]), avoided)
  }
}

// A label that doesn't reach a dish has no say in what's left off it.
pub proof fn ignores_other_labels(
  a: Kitchen,
  b: Kitchen,
  dish: Id,
  garnishes: [Id],
  avoided: [Allergen],
) {
  require have_same_recipes(a, b) and have_same_sources(a, b, dish)
  require every garnish in garnishes { reaches(a, garnish, dish) }
  claim suggested(a, dish, garnishes, avoided) == suggested(b, dish, garnishes, avoided)

  prove every garnish in garnishes {
    is_free_of(a, garnish, garnishes, avoided) == is_free_of(b, garnish, garnishes, avoided)
  } by {
    locality.holds_further_in(a, b, dish, garnish)
    is_equally_free(a, b, garnish, garnishes, avoided)
  }

  carriers = carriers_among(a, garnishes, avoided)
  prove carriers == carriers_among(b, garnishes, avoided)
  prove every garnish in carriers {
    is_free_of(a, dish, carriers.filter(other => other != garnish), avoided)
      == is_free_of(b, dish, carriers.filter(other => other != garnish), avoided)
  } by {
    is_equally_free(a, b, dish, carriers.filter(other => other != garnish), avoided)
  }

  chosen = must_go(a, dish, garnishes, avoided)
  prove chosen == must_go(b, dish, garnishes, avoided)
  is_equally_free(a, b, dish, chosen, avoided)
}
