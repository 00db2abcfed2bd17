// Works out how to change an order so that some allergens no longer reach it, with swaps if leaving
// off isn't enough.
//
// A stand-in that's free of the allergens brings no path, so a swap for one only takes a line off,
// as an omission does. Each line can then be settled by itself, and no combinations are tried.
import ./allergens { Allergen }
import ./garnishes { has_every_omission, no_omission_works, omission, omissions_of, only_omits }
import ./kitchen { Id, Kitchen, have_same_recipes }
import ./locality { have_same_plates }
import ./orders {
  are_all_needed, are_carriers, covers, fewest, has_food, has_nothing_needless, is_clear,
  is_free_of, is_on_plate, is_safe, is_unambiguous, keeps, leaves_food, must_go, needed_with,
  trimmed, works,
}
import ./routes { Route, is_cut, is_offered, is_open_route, is_route, reaches, starts_with_dishes }
import ./stand_ins { SwappableLine, has_every_line, listed_for, stand_ins_for, swappable_lines }
import ./tweaks { Swap, Tweak }

part proofs/suggestions

// It's empty if the dish will do as it's served, and none if no change would.
pub fn suggestion(kitchen: Kitchen, dish: Id, avoided: [Allergen]) -> List<Tweak>? {
  claim if result is some(tweaks) { is_good_order(kitchen, dish, tweaks, avoided) }
  claim if result is none { is_hopeless(kitchen, dish, avoided) }
  claim if omission(kitchen, dish, avoided) returns omitted { omitted is none or result == omitted }
  claim if omissions_of(kitchen, dish) returns omissions
      and swappable_lines(kitchen, dish) returns lines {
    (result else []) == suggested(kitchen, dish, omissions, lines, avoided)
  }

  if omission(kitchen, dish, avoided) is some(tweaks) { return tweaks }
  (omissions, lines) = (omissions_of(kitchen, dish), swappable_lines(kitchen, dish))
  proof is_the_best_order(kitchen, dish, omissions, lines, avoided)
  tweaks = with_swaps(kitchen, dish, omissions, lines, avoided)
  if tweaks.is_empty() { none } else { tweaks }
}

// It's empty if no swaps would work.
fn with_swaps(
  kitchen: Kitchen,
  dish: Id,
  omissions: [Tweak],
  lines: [SwappableLine],
  avoided: [Allergen],
) -> List<Tweak> {
  claim result == swapped(kitchen, dish, omissions, lines, avoided)

  swaps = first_choices(kitchen, lines, avoided)
  if swaps.is_empty() { return [] }

  chosen = fewest(kitchen, dish, swaps + omissions, avoided) else return []
  if has_food(kitchen, dish, chosen) { return chosen }
  swap = filler(kitchen, dish, swaps, chosen) else return []
  trimmed(kitchen, dish, [swap], chosen, avoided)
}

// Takes off every line that any order could lose, so what still reaches the dish is there to stay.
// A search doesn't look at a swap's stand-in, so each line is just swapped for itself.
pub fn stripped_bare(omissions: [Tweak], lines: [SwappableLine]) -> List<Tweak> {
  lines.map(line => swap_for(line, line.id)) + omissions
}

// For each line, a swap for the first of its stand-ins that's free of the allergens, and isn't off
// the menu.
pub fn first_choices(kitchen: Kitchen, lines: [SwappableLine], avoided: [Allergen]) -> List<Tweak> {
  claim result == first_swaps(kitchen, lines, avoided)

  lines.filter_map(line => first_choice(kitchen, line, avoided))
}

fn first_choice(kitchen: Kitchen, line: SwappableLine, avoided: [Allergen]) -> Tweak? {
  claim result == first_swap(kitchen, line, avoided)

  stand_ins = stand_ins_for(kitchen, line.dish, line.id)
  first =
    stand_ins.first_where(id => not kitchen.is_off_menu(id) and is_clear(kitchen, id, avoided, []))
  swap_for(line, try first)
}

fn swap_for(line: SwappableLine, stand_in: Id) -> Tweak {
  :swap(Swap { dish: line.dish, line: line.id, stand_in })
}

// A swap that puts food on a plate whose side dishes have all been emptied. A dish is only swapped
// whole if none inside it can be.
fn filler(kitchen: Kitchen, dish: Id, swaps: [Tweak], chosen: [Tweak]) -> Tweak? {
  claim result == filler_among(kitchen, dish, swaps, chosen)

  fillers = swaps.filter(it => it is :swap(swap) and is_on_plate(kitchen, dish, chosen, swap.dish))
  filled = chosen + fillers
  innermost = fillers.filter(it => not has_food(kitchen, it.line(), filled))
  (innermost + fillers).first()
}

pub spec fn is_good_order(
  kitchen: Kitchen,
  dish: Id,
  tweaks: [Tweak],
  avoided: [Allergen],
) -> Bool {
  works(kitchen, dish, tweaks, avoided)
    and has_nothing_needless(kitchen, dish, tweaks, avoided)
    and (only_omits(tweaks) or no_omission_works(kitchen, dish, avoided))
    and every tweak in tweaks {
      if tweak is :swap(swap) {
        first_free(kitchen, swap.dish, swap.line, avoided) == some(swap.stand_in)
      }
    }
}

spec fn first_free(kitchen: Kitchen, dish: Id, line: Id, avoided: [Allergen]) -> Id? {
  listed_for(kitchen, dish, line)
    .first_where(id => not kitchen.is_off_menu(id) and is_free_of(kitchen, id, [], avoided))
}

pub spec fn is_hopeless(kitchen: Kitchen, dish: Id, avoided: [Allergen]) -> Bool {
  every tweaks: List<Tweak> { not works(kitchen, dish, tweaks, avoided) }
}

// Several orders may work, and this says which one is chosen. It's empty if none does.
pub spec fn suggested(
  kitchen: Kitchen,
  dish: Id,
  omissions: [Tweak],
  lines: [SwappableLine],
  avoided: [Allergen],
) -> [Tweak] {
  left_off = must_go(kitchen, dish, omissions, avoided)
  if works(kitchen, dish, left_off, avoided) {
    left_off
  } else {
    swapped(kitchen, dish, omissions, lines, avoided)
  }
}

spec fn swapped(
  kitchen: Kitchen,
  dish: Id,
  omissions: [Tweak],
  lines: [SwappableLine],
  avoided: [Allergen],
) -> [Tweak] {
  swaps = first_swaps(kitchen, lines, avoided)
  if swaps.size == 0 or not is_free_of(kitchen, dish, swaps + omissions, avoided) { return [] }
  chosen = must_go(kitchen, dish, swaps + omissions, avoided)
  if leaves_food(kitchen, dish, chosen) { return chosen }
  swap = filler_among(kitchen, dish, swaps, chosen) else return []
  needed_with(kitchen, dish, [swap], chosen, avoided)
}

spec fn first_swaps(kitchen: Kitchen, lines: [SwappableLine], avoided: [Allergen]) -> [Tweak] {
  lines.filter_map(line => first_swap(kitchen, line, avoided))
}

spec fn first_swap(kitchen: Kitchen, line: SwappableLine, avoided: [Allergen]) -> Tweak? {
  swap_for(line, try first_free(kitchen, line.dish, line.id, avoided))
}

spec fn fillers_among(kitchen: Kitchen, dish: Id, swaps: [Tweak], chosen: [Tweak]) -> [Tweak] {
  swaps.filter(it => can_fill(kitchen, dish, chosen, it))
}

spec fn can_fill(kitchen: Kitchen, dish: Id, chosen: [Tweak], tweak: Tweak) -> Bool {
  tweak is :swap(swap) and keeps(kitchen, dish, chosen, swap.dish)
}

spec fn filler_among(kitchen: Kitchen, dish: Id, swaps: [Tweak], chosen: [Tweak]) -> Tweak? {
  fillers = fillers_among(kitchen, dish, swaps, chosen)
  (fillers.filter(it => not leaves_food(kitchen, it.line(), chosen + fillers)) + fillers).first()
}
