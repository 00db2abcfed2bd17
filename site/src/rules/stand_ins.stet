// Finds all that could be swapped on an order.
import ./garnishes { plated_ids }
import ./kitchen { Id, Kitchen }
import ./routes { is_offered, is_recorded, is_served_in }
import ./tweaks { Swap }

// The dishes that are served as part of this one, and then the dish itself. In that order, a swap's
// "in Burger" can't be read as covering an earlier swap in the outer dish.
pub fn served_dishes(kitchen: Kitchen, dish: Id) -> List<Id> {
  claim every id: Id { result.has(id) == is_served_in(kitchen, dish, id) }

  Set.of((plated_ids(kitchen, dish) + [dish]).filter(id => kitchen.is_a(id, :dish))).keys()
}

// Every swap that's recorded for an order of this dish.
pub fn swaps_of(kitchen: Kitchen, dish: Id) -> List<Swap> {
  claim every swap: Swap { result.has(swap) == is_offered(kitchen, dish, swap) }

  // A search asks this of all that's cooked in some equipment, and most of that has no inner dish.
  item = kitchen.items.get(dish) else return []
  if item.parts.all(part => part.stand_ins.is_empty() and not kitchen.is_a(part.id, :dish)) {
    return []
  }

  served_dishes(kitchen, dish).flat_map(inner => own_swaps(kitchen, inner))
}

fn own_swaps(kitchen: Kitchen, dish: Id) -> List<Swap> {
  item = kitchen.items.get(dish) else return []
  item.parts.flat_map(part => part.stand_ins.map(stand_in => Swap {
    dish,
    line: part.id,
    stand_in,
  }))
}

// A line that has stand-ins, and the dish whose recipe has it.
pub data Line { dish: Id, id: Id }

pub fn swappable_lines(kitchen: Kitchen, dish: Id) -> List<Line> {
  claim every line: Line {
    result.has(line) == any stand_in: Id {
      is_offered(kitchen, dish, Swap { dish: line.dish, line: line.id, stand_in })
    }
  }

  Set.of(swaps_of(kitchen, dish).map(swap => Line { dish: swap.dish, id: swap.line })).keys()
}

// In the order that they were added. Only a backup that was edited by hand has a line twice.
pub fn stand_ins_for(kitchen: Kitchen, dish: Id, line: Id) -> List<Id> {
  claim result == listed_for(kitchen, dish, line)
  claim every stand_in: Id {
    result.has(stand_in) == is_recorded(kitchen, Swap { dish, line, stand_in })
  }

  item = kitchen.items.get(dish) else return []
  item.parts.filter(part => part.id == line).flat_map(part => part.stand_ins)
}

pub spec fn listed_for(kitchen: Kitchen, dish: Id, line: Id) -> [Id] {
  item = kitchen.items.get(dish) else return []
  item.parts.filter(part => part.id == line).flat_map(part => part.stand_ins)
}
