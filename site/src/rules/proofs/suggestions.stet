// Why settling each line by itself finds an order whenever there's one.
part of suggestions

proof fn is_the_best_order(
  kitchen: Kitchen,
  dish: Id,
  omissions: [Tweak],
  lines: [SwappableLine],
  avoided: [Allergen],
) {
  require has_every_omission(kitchen, dish, omissions) and has_every_line(kitchen, dish, lines)
  require no_omission_works(kitchen, dish, avoided)

  spec order = swapped(kitchen, dish, omissions, lines, avoided)
  claim if order.size > 0 {
    is_good_order(kitchen, dish, order, avoided)
  } else {
    is_hopeless(kitchen, dish, avoided)
  }

  swaps = first_swaps(kitchen, lines, avoided)
  chosen = must_go(kitchen, dish, swaps + omissions, avoided)
  are_first_choices(kitchen, dish, omissions, lines, avoided)
  orders.must_go_is_enough(kitchen, dish, swaps + omissions, avoided)
  if order.size == 0 {
    prove every other: List<Tweak> { not works(kitchen, dish, other, avoided) } by {
      misses_no_order(kitchen, dish, omissions, lines, other, avoided)
    }
  } else if leaves_food(kitchen, dish, chosen) {
    prove are_all_first(kitchen, dish, chosen, avoided)
  } else if filler_among(kitchen, dish, swaps, chosen) is some(filler) {
    fills_the_plate(kitchen, dish, swaps + omissions, chosen, filler, avoided)
    prove are_all_first(kitchen, dish, order, avoided)
  }
}

spec fn are_all_first(kitchen: Kitchen, dish: Id, tweaks: [Tweak], avoided: [Allergen]) -> Bool {
  every tweak in tweaks {
    if tweak is :swap(swap) {
      is_safe(kitchen, dish, swap, avoided)
        and first_free(kitchen, swap.dish, swap.line, avoided) == some(swap.stand_in)
    }
  }
}

// Each line that has a safe stand-in has one swap, and isn't a garnish.
proof fn are_first_choices(
  kitchen: Kitchen,
  dish: Id,
  omissions: [Tweak],
  lines: [SwappableLine],
  avoided: [Allergen],
) {
  require has_every_omission(kitchen, dish, omissions) and has_every_line(kitchen, dish, lines)

  spec swaps = first_swaps(kitchen, lines, avoided)
  claim are_all_first(kitchen, dish, swaps + omissions, avoided)
  claim is_unambiguous(kitchen, swaps + omissions)
  claim every swap: Swap {
    if is_safe(kitchen, dish, swap, avoided) { has_swap_at(swaps, swap.dish, swap.line) }
  }

  prove are_all_first(kitchen, dish, swaps, avoided)

  prove every swap: Swap {
    if is_safe(kitchen, dish, swap, avoided) { has_swap_at(swaps, swap.dish, swap.line) }
  } by {
    line = SwappableLine { dish: swap.dish, id: swap.line }
    prove lines.has(line) and listed_for(kitchen, swap.dish, swap.line).has(swap.stand_in)
  }
}

spec fn has_swap_at(tweaks: [Tweak], dish: Id, line: Id) -> Bool {
  any tweak in tweaks {
    tweak is :swap(swap) and swap.dish == dish and swap.line == line
  }
}

proof fn covers_every_order(
  kitchen: Kitchen,
  dish: Id,
  omissions: [Tweak],
  swaps: [Tweak],
  other: [Tweak],
) {
  require has_every_omission(kitchen, dish, omissions)
  require every tweak in other {
    if tweak is :swap(swap) { has_swap_at(swaps, swap.dish, swap.line) }
  }

  claim covers(kitchen, dish, swaps + omissions, other)
}

// If any order works, the chosen one has food, or keeps a dish in which a swap would put some.
proof fn misses_no_order(
  kitchen: Kitchen,
  dish: Id,
  omissions: [Tweak],
  lines: [SwappableLine],
  other: List<Tweak>,
  avoided: [Allergen],
) {
  require has_every_omission(kitchen, dish, omissions) and has_every_line(kitchen, dish, lines)
  require no_omission_works(kitchen, dish, avoided) and works(kitchen, dish, other, avoided)

  spec swaps = first_swaps(kitchen, lines, avoided)
  spec chosen = must_go(kitchen, dish, swaps + omissions, avoided)
  claim swaps.size > 0 and is_free_of(kitchen, dish, swaps + omissions, avoided)
  claim leaves_food(kitchen, dish, chosen) or fillers_among(kitchen, dish, swaps, chosen).size > 0

  are_first_choices(kitchen, dish, omissions, lines, avoided)
  prove every tweak in other {
    if tweak is :swap(swap) { has_swap_at(swaps, swap.dish, swap.line) }
  }

  orders.keeps_all_it_can(kitchen, dish, swaps + omissions, other, avoided)
  prove leaves_food(kitchen, dish, chosen) or any tweak in other {
    tweak is :swap(swap) and keeps(kitchen, dish, chosen, swap.dish)
  }
}

// One swap on a plate that's free but empty makes it work, and can't be dropped.
proof fn fills_the_plate(
  kitchen: Kitchen,
  dish: Id,
  candidates: [Tweak],
  chosen: [Tweak],
  filler: Tweak,
  avoided: [Allergen],
) {
  require is_unambiguous(kitchen, candidates) and are_carriers(kitchen, candidates, chosen, avoided)
  require is_free_of(kitchen, dish, chosen, avoided)
    and are_all_needed(kitchen, dish, chosen, avoided)
  require not leaves_food(kitchen, dish, chosen) and candidates.has(filler)
  require filler is :swap(swap) and keeps(kitchen, dish, chosen, swap.dish)

  spec order = needed_with(kitchen, dish, [filler], chosen, avoided)
  claim every tweak in order { candidates.has(tweak) }
  claim is_free_of(kitchen, dish, order, avoided) and leaves_food(kitchen, dish, order)
  claim has_nothing_needless(kitchen, dish, order, avoided)

  orders.trims_safely(kitchen, dish, candidates, [filler], chosen, avoided)
  prove every route: Route {
    if filler is :swap(swap)
        and is_open_route(kitchen, route.ids, dish, chosen)
        and starts_with_dishes(kitchen, route.ids, route.ids.size)
        and route.ids[route.ids.size - 1] == swap.dish {
      leaves_food(kitchen, dish, order)
    }
  } by {
    if filler is :swap(it) {
      reaches_the_filler(kitchen, dish, route.ids, chosen, order, it)
    }
  }

  // Without the swap, it takes all that was chosen to be free, and then the plate is empty again.
  rest = order.filter(other => other != filler)
  if is_free_of(kitchen, dish, rest, avoided) {
    prove every tweak in chosen { rest.has(tweak) } by {
      orders.more_is_freer(kitchen, dish, rest, chosen.filter(other => other != tweak), avoided)
    }

    is_equally_empty(kitchen, dish, rest, chosen)
  }
}

proof fn is_equally_empty(kitchen: Kitchen, dish: Id, a: [Tweak], b: [Tweak]) {
  require (every tweak in a { b.has(tweak) }) and every tweak in b { a.has(tweak) }
  claim if leaves_food(kitchen, dish, a) { leaves_food(kitchen, dish, b) }
}

// A swap only cuts a route to its own dish once that route has been there already.
proof fn reaches_the_filler(
  kitchen: Kitchen,
  dish: Id,
  route: [Id],
  chosen: [Tweak],
  order: [Tweak],
  swap: Swap,
) {
  require is_open_route(kitchen, route, dish, chosen)
    and starts_with_dishes(kitchen, route, route.size)
  require order.has(:swap(swap))
    and every tweak in order { tweak == :swap(swap) or chosen.has(tweak) }
  claim if route.has(swap.dish) { leaves_food(kitchen, dish, order) }

  at = route.size - 1
  if route[..at].has(swap.dish) {
    reaches_the_filler(kitchen, dish, route[..at], chosen, order, swap)
  } else {
    prove is_open_route(kitchen, Route { ids: route }.ids, dish, order)
  }
}

// There's nothing to suggest for a dish that isn't free even with every line off that could be.
pub proof fn can_be_skipped(
  kitchen: Kitchen,
  dish: Id,
  omissions: [Tweak],
  lines: [SwappableLine],
  avoided: [Allergen],
) {
  require has_every_omission(kitchen, dish, omissions) and has_every_line(kitchen, dish, lines)
  require not is_free_of(kitchen, dish, bare_swaps(lines) + omissions, avoided)
  claim is_hopeless(kitchen, dish, avoided)
  claim suggested(kitchen, dish, omissions, lines, avoided).size == 0

  prove every other: List<Tweak> { not works(kitchen, dish, other, avoided) } by {
    fails_even_bare(kitchen, dish, omissions, lines, other, avoided)
  }

  fails_even_bare(
    kitchen,
    dish,
    omissions,
    lines,
    suggested(kitchen, dish, omissions, lines, avoided),
    avoided,
  )
  is_the_best_order(kitchen, dish, omissions, lines, avoided)
}

spec fn bare_swaps(lines: [SwappableLine]) -> [Tweak] { lines.map(line => swap_for(line, line.id)) }

proof fn fails_even_bare(
  kitchen: Kitchen,
  dish: Id,
  omissions: [Tweak],
  lines: [SwappableLine],
  other: [Tweak],
  avoided: [Allergen],
) {
  require has_every_omission(kitchen, dish, omissions) and has_every_line(kitchen, dish, lines)
  require not is_free_of(kitchen, dish, bare_swaps(lines) + omissions, avoided)
  claim not works(kitchen, dish, other, avoided)

  if works(kitchen, dish, other, avoided) {
    covers_every_order(kitchen, dish, omissions, bare_swaps(lines), other)
    orders.keeps_all_it_can(kitchen, dish, bare_swaps(lines) + omissions, other, avoided)
  }
}

// A label that reaches neither a dish nor its stand-ins has no say in what's suggested.
pub proof fn ignores_other_labels(
  a: Kitchen,
  b: Kitchen,
  dish: Id,
  omissions: [Tweak],
  lines: [SwappableLine],
  avoided: [Allergen],
) {
  require have_same_recipes(a, b) and have_same_plates(a, b, dish)
  require has_every_omission(a, dish, omissions) and has_every_line(a, dish, lines)
  require every tweak in omissions { reaches(a, tweak.line(), dish) }
  require every line in lines { reaches(a, line.id, dish) }
  claim suggested(a, dish, omissions, lines, avoided)
    == suggested(b, dish, omissions, lines, avoided)

  left_off = must_go(a, dish, omissions, avoided)
  orders.ignores_other_labels(a, b, dish, omissions, avoided)
  orders.is_equally_free(a, b, dish, left_off, avoided)
  orders.is_equally_full(a, b, dish, left_off)
  prove only_omits(left_off)
  prove works(a, dish, left_off, avoided) == works(b, dish, left_off, avoided)

  prove every line in lines { first_swap(a, line, avoided) == first_swap(b, line, avoided) } by {
    has_the_same_first_choice(a, b, dish, line, avoided)
  }

  swaps = first_swaps(a, lines, avoided)
  prove swaps == first_swaps(b, lines, avoided)
  prove every tweak in swaps { reaches(a, tweak.line(), dish) }
  orders.ignores_other_labels(a, b, dish, swaps + omissions, avoided)
  orders.is_equally_free(a, b, dish, swaps + omissions, avoided)

  chosen = must_go(a, dish, swaps + omissions, avoided)
  orders.is_equally_full(a, b, dish, chosen)
  has_the_same_filler(a, b, dish, swaps, chosen)
  if filler_among(a, dish, swaps, chosen) is some(filler) {
    orders.are_equally_needed(a, b, dish, [filler], chosen, avoided)
  }

  prove swapped(a, dish, omissions, lines, avoided) == swapped(b, dish, omissions, lines, avoided)
}

proof fn has_the_same_first_choice(
  a: Kitchen,
  b: Kitchen,
  dish: Id,
  line: SwappableLine,
  avoided: [Allergen],
) {
  require have_same_recipes(a, b) and have_same_plates(a, b, dish)
  require routes.is_served_in(a, dish, line.dish)
  claim first_swap(a, line, avoided) == first_swap(b, line, avoided)

  stand_ins = listed_for(a, line.dish, line.id)
  prove stand_ins == listed_for(b, line.dish, line.id)
  prove every id in stand_ins {
    is_free_of(a, id, [], avoided) == is_free_of(b, id, [], avoided)
  } by {
    prove is_offered(a, dish, Swap { dish: line.dish, line: line.id, stand_in: id })
    orders.is_equally_free(a, b, id, [], avoided)
  }
}

proof fn has_the_same_filler(a: Kitchen, b: Kitchen, dish: Id, swaps: [Tweak], chosen: [Tweak]) {
  require have_same_recipes(a, b)
  claim filler_among(a, dish, swaps, chosen) == filler_among(b, dish, swaps, chosen)

  orders.is_equally_full(a, b, dish, chosen)
  fillers = fillers_among(a, dish, swaps, chosen)

  filter_same(swaps, it => can_fill(a, dish, chosen, it), it => can_fill(b, dish, chosen, it))
  prove every it in fillers {
    leaves_food(a, it.line(), chosen + fillers) == leaves_food(b, it.line(), chosen + fillers)
  } by {
    orders.is_equally_full(a, b, it.line(), chosen + fillers)
  }

  filter_same(
    fillers,
    it => not leaves_food(a, it.line(), chosen + fillers),
    it => not leaves_food(b, it.line(), chosen + fillers),
  )
}
