// Which dishes an ingredient ends up in, and so which are affected when its supply changes.
import ./kitchen { Id, Kitchen }
import ./paths { steps_along }
import ./routes { reaches }
import ./search { Stop, Way, search }

// `between` has the recipes and equipment on the way, from the ingredient toward the dish.
pub data Exposure { dish: Id, is_trace: Bool, between: List<Id> }

pub fn exposures(kitchen: Kitchen, ingredient: Id) -> List<Exposure> {
  claim every dish: Id {
    result.any(found => found.dish == dish)
      == (kitchen.is_a(dish, :dish) and reaches(kitchen, ingredient, dish))
  }

  var found = List<Exposure>()
  for dish in kitchen.all(:dish) {
    if exposure(kitchen, ingredient, dish) is some(it) { found.push(it) }
  }

  found
}

fn exposure(kitchen: Kitchen, ingredient: Id, dish: Id) -> Exposure? {
  claim (result is not none) == reaches(kitchen, ingredient, dish)
  claim if result is some(found) { found.dish == dish }

  reach = search(kitchen, dish, [])
  way = try Way.all.first_where(way => reach.has(Stop { id: ingredient, way }))
  route = reach[Stop { id: ingredient, way }]
  between = steps_along(kitchen, route).filter(id => id != ingredient)
  Exposure { dish, is_trace: way == :trace, between }
}
