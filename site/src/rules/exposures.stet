// Which dishes an ingredient ends up in, and so which are affected when its supply changes.
import ./kitchen { Id, Kitchen }
import ./paths { steps_along }
import ./routes { could_reach, reaches }
import ./search { Stop, Way, search }
import ./stand_ins { swaps_of }
import ./tweaks { Swap }

// `between` has the recipes and equipment on the way, from the ingredient toward the dish. If it
// only gets there by a `swap`, they end at that swap's stand-in.
pub data Exposure { dish: Id, is_trace: Bool, between: List<Id>, swap: Swap? = none }

pub fn exposures(kitchen: Kitchen, ingredient: Id) -> List<Exposure> {
  claim every dish: Id {
    result.any(found => found.dish == dish)
      == (kitchen.is_a(dish, :dish) and could_reach(kitchen, ingredient, dish))
  }

  var found = List<Exposure>()
  for dish in kitchen.all(:dish) {
    if exposure(kitchen, ingredient, dish) is some(it) { found.push(it) }
  }

  found
}

fn exposure(kitchen: Kitchen, ingredient: Id, dish: Id) -> Exposure? {
  claim (result is not none) == could_reach(kitchen, ingredient, dish)
  claim if result is some(found) { found.dish == dish }

  if as_served(kitchen, ingredient, dish) is some(found) { return found }
  for swap in swaps_of(kitchen, dish) {
    found = as_served(kitchen, ingredient, swap.stand_in) else continue
    between = found.between + if swap.stand_in == ingredient { [] } else { [swap.stand_in] }
    return Exposure { dish, is_trace: found.is_trace, between, swap }
  }

  none
}

fn as_served(kitchen: Kitchen, ingredient: Id, dish: Id) -> Exposure? {
  claim (result is not none) == reaches(kitchen, ingredient, dish)
  claim if result is some(found) { found.dish == dish }

  reach = search(kitchen, dish, [])
  way = try Way.all.first_where(way => reach.has(Stop { id: ingredient, way }))
  route = reach[Stop { id: ingredient, way }]
  between = steps_along(kitchen, route).filter(id => id != ingredient)
  Exposure { dish, is_trace: way == :trace, between }
}
