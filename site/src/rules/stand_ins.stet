// Finds all that could be swapped on an order.
import ./kitchen { Id, Kitchen, have_same_recipes }
import ./plates { plated_ids }
import ./routes { is_offered, is_recorded, is_served_in, reaches }
import ./tweaks { Swap }

part proofs/stand_ins

// The dishes that are served as part of this one, and then the dish itself. In that order, a swap's
// "in Burger" can't be read as covering an earlier swap in the outer dish.
pub fn served_dishes(kitchen: Kitchen, dish: Id) -> List<Id> {
  claim every id: Id { result.has(id) == is_served_in(kitchen, dish, id) }

  Set.of((plated_ids(kitchen, dish) + [dish]).filter(id => kitchen.is_a(id, :dish))).keys()
}

// Every swap that's recorded for an order of this dish.
pub fn swaps_of(kitchen: Kitchen, dish: Id) -> List<Swap> {
  claim every swap: Swap { result.has(swap) == is_offered(kitchen, dish, swap) }
  claim if is_plain(kitchen, dish) { result.size == 0 }
  claim is_plain(kitchen, dish) or served_dishes(kitchen, dish) returns _
  claim is_plain(kitchen, dish)
    or result == served_dishes(kitchen, dish).flat_map(id => swaps_at(kitchen, id))

  if is_plain(kitchen, dish) { return [] }
  dishes = served_dishes(kitchen, dish)
  swaps = dishes.flat_map(inner => own_swaps(kitchen, inner))
  prove every swap in swaps { dishes.has(swap.dish) and is_recorded(kitchen, swap) }
  prove every swap: Swap {
    if is_offered(kitchen, dish, swap) { swaps.has(swap) }
  } by {
    prove dishes.has(swap.dish) and own_swaps(kitchen, swap.dish).has(swap)
  }

  swaps
}

// A search asks for the swaps of all that's cooked in some equipment, and most of that has neither
// a stand-in nor an inner dish.
fn is_plain(kitchen: Kitchen, dish: Id) -> Bool {
  claim if result {
    every swap: Swap { not is_offered(kitchen, dish, swap) }
  }

  item = kitchen.items.get(dish) else return true
  item.parts.all(part => part.stand_ins.is_empty() and not kitchen.is_a(part.id, :dish))
}

fn own_swaps(kitchen: Kitchen, dish: Id) -> List<Swap> {
  claim result == swaps_at(kitchen, dish)
  claim every swap: Swap {
    result.has(swap) == (swap.dish == dish and is_recorded(kitchen, swap))
  }

  item = kitchen.items.get(dish) else return []
  item.parts.flat_map(part => part.stand_ins.map(stand_in => Swap {
    dish,
    line: part.id,
    stand_in,
  }))
}

// A line that has stand-ins, and the dish whose recipe has it.
pub data SwappableLine { dish: Id, id: Id }

pub fn swappable_lines(kitchen: Kitchen, dish: Id) -> List<SwappableLine> {
  claim has_every_line(kitchen, dish, result)
  claim every line in result { reaches(kitchen, line.id, dish) } by {
    plates.is_on_the_plate(kitchen, dish, line.dish, line.id)
  }

  swaps = swaps_of(kitchen, dish)
  lines = swaps.map(swap => SwappableLine { dish: swap.dish, id: swap.line })
  prove every swap in swaps { lines.has(SwappableLine { dish: swap.dish, id: swap.line }) }
  prove every line in lines {
    is_served_in(kitchen, dish, line.dish) and routes.includes(kitchen, line.dish, line.id)
  }

  distinct = Set.of(lines).keys()
  prove every line: SwappableLine { distinct.has(line) == lines.has(line) }
  distinct
}

pub spec fn has_every_line(kitchen: Kitchen, dish: Id, lines: [SwappableLine]) -> Bool {
  (every line in lines { is_served_in(kitchen, dish, line.dish) }) and every swap: Swap {
    if is_offered(kitchen, dish, swap) {
      lines.has(SwappableLine { dish: swap.dish, id: swap.line })
    }
  }
}

// In the order that they were added. Only a backup that was edited by hand has a line twice.
pub fn stand_ins_for(kitchen: Kitchen, dish: Id, line: Id) -> List<Id> {
  claim result == listed_for(kitchen, dish, line)

  item = kitchen.items.get(dish) else return []
  item.parts.filter(part => part.id == line).flat_map(part => part.stand_ins)
}

pub spec fn listed_for(kitchen: Kitchen, dish: Id, line: Id) -> [Id] {
  claim every stand_in: Id {
    result.has(stand_in) == is_recorded(kitchen, Swap { dish, line, stand_in })
  }

  item = kitchen.items.get(dish) else return []
  item.parts.filter(part => part.id == line).flat_map(part => part.stand_ins)
}

spec fn swaps_at(kitchen: Kitchen, dish: Id) -> [Swap] {
  item = kitchen.items.get(dish) else return []
  item.parts.flat_map(part => part.stand_ins.map(stand_in => Swap {
    dish,
    line: part.id,
    stand_in,
  }))
}
