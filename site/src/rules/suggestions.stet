// Works out how to change an order so that some allergens no longer reach it, with swaps if leaving
// off isn't enough.
//
// A stand-in that's free of the allergens brings no path, so a swap for one only takes a line off,
// as an omission does. Each line can then be settled by itself, and no combinations are tried.
import ./allergens { Allergen }
import ./garnishes { omissions_of }
import ./kitchen { Id, Kitchen }
import ./omissions {
  fewest, has_food, has_nothing_needless, is_clear, is_free_of, no_omission_works, omission,
  only_omits, trimmed, works,
}
import ./search { Stop, search }
import ./stand_ins { Line, listed_for, stand_ins_for, swappable_lines }
import ./tweaks { Swap, Tweak }

// It's empty if the dish will do as it's served, and none if no change would.
pub fn suggestion(kitchen: Kitchen, dish: Id, avoided: [Allergen]) -> List<Tweak>? {
  claim if result is some(tweaks) { is_good_order(kitchen, dish, tweaks, avoided) }
  claim if result is none { is_hopeless(kitchen, dish, avoided) }

  if omission(kitchen, dish, avoided) is some(tweaks) { return tweaks }
  swaps = first_choices(kitchen, dish, avoided)
  if swaps.is_empty() { return none }

  chosen = try fewest(kitchen, dish, swaps + omissions_of(kitchen, dish), avoided)
  if has_food(kitchen, dish, chosen) { return chosen }
  trimmed(kitchen, dish, [try filler(kitchen, dish, swaps, chosen)], chosen, avoided)
}

// Takes off every line that any order could lose, so what still reaches the dish is there to stay.
// A search doesn't look at a swap's stand-in.
pub fn every_tweak(omissions: [Tweak], lines: [Line]) -> List<Tweak> {
  lines.map(line => swap_for(line, line.id)) + omissions
}

// For each line, a swap for the first of its stand-ins that's free of the allergens.
pub fn first_choices(kitchen: Kitchen, dish: Id, avoided: [Allergen]) -> List<Tweak> {
  swappable_lines(kitchen, dish).filter_map(line => {
    stand_ins = stand_ins_for(kitchen, line.dish, line.id)
    swap_for(line, try stand_ins.first_where(id => is_clear(kitchen, id, avoided, [])))
  })
}

fn swap_for(line: Line, stand_in: Id) -> Tweak {
  :swap(Swap { dish: line.dish, line: line.id, stand_in })
}

// A swap that puts food on a plate whose side dishes have all been emptied. A dish is only swapped
// whole if none inside it can be.
fn filler(kitchen: Kitchen, dish: Id, swaps: [Tweak], chosen: [Tweak]) -> Tweak? {
  reach = search(kitchen, dish, chosen)
  fillers =
    swaps.filter(it => it is :swap(swap) and reach.has(Stop { id: swap.dish, way: :plated }))
  filled = chosen + fillers
  innermost = fillers.filter(it => not has_food(kitchen, it.line(), filled))
  (innermost + fillers).first()
}

pub spec fn is_good_order(
  kitchen: Kitchen,
  dish: Id,
  tweaks: [Tweak],
  avoided: [Allergen],
) -> Bool {
  works(kitchen, dish, tweaks, avoided)
    and has_nothing_needless(kitchen, dish, tweaks, avoided)
    and (only_omits(tweaks) or no_omission_works(kitchen, dish, avoided))
    and every tweak in tweaks {
      if tweak is :swap(swap) {
        first_free(kitchen, swap.dish, swap.line, avoided) == some(swap.stand_in)
      }
    }
}

spec fn first_free(kitchen: Kitchen, dish: Id, line: Id, avoided: [Allergen]) -> Id? {
  listed_for(kitchen, dish, line).first_where(id => is_free_of(kitchen, id, [], avoided))
}

pub spec fn is_hopeless(kitchen: Kitchen, dish: Id, avoided: [Allergen]) -> Bool {
  every tweaks: List<Tweak> { not works(kitchen, dish, tweaks, avoided) }
}
