// What it means for an ingredient to reach a dish. These definitions are only for claims, and share
// no code with the search that they judge.
//
// A route is a list of items that leads from a dish back toward an ingredient, such as Caesar
// salad, Caesar dressing, Anchovies. It may be any length, and may go round in circles.
import ./allergens { Allergen, Mark }
import ./kitchen { Id, Kitchen }
import ./tweaks { Swap, Tweak }

// Unlike a List, this has no limit on its length, so any two routes can be joined.
pub spec data Route { ids: [Id] }

// The recipe lists this part.
pub spec fn includes(kitchen: Kitchen, recipe: Id, part: Id) -> Bool {
  kitchen.items.get(recipe) is some(item) and any line in item.parts { line.id == part }
}

// The recipe lists this part, and only as something that can be left off.
pub spec fn is_garnish_of(kitchen: Kitchen, recipe: Id, part: Id) -> Bool {
  includes(kitchen, recipe, part)
    and every line in kitchen.items[recipe].parts { line.id != part or line.is_garnish }
}

pub spec fn is_cooked_in(kitchen: Kitchen, recipe: Id, equipment: Id) -> Bool {
  kitchen.items.get(recipe) is some(item) and item.equipment.has(equipment)
}

pub spec fn is_dish(kitchen: Kitchen, id: Id) -> Bool {
  kitchen.items.get(id) is some(item) and item.kind == :dish
}

// Each is a dish, and lists the next.
pub spec fn is_nesting(kitchen: Kitchen, route: [Id], dish: Id) -> Bool {
  route.size > 0
    and route[0] == dish
    and (every i in 1..route.size { includes(kitchen, route[i - 1], route[i]) })
    and every i in 0..route.size { is_dish(kitchen, route[i]) }
}

// The dish lists this part, or a dish that's served as part of it does, at any depth.
pub spec fn is_line_of(kitchen: Kitchen, dish: Id, part: Id) -> Bool {
  any route: Route {
    is_nesting(kitchen, route.ids, dish) and includes(kitchen, route.ids[route.ids.size - 1], part)
  }
}

// The inner dish is this one, or is served as part of it.
pub spec fn is_served_in(kitchen: Kitchen, dish: Id, inner: Id) -> Bool {
  is_dish(kitchen, inner) and (inner == dish or is_line_of(kitchen, dish, inner))
}

// The cook has given that line of that dish this stand-in.
pub spec fn is_recorded(kitchen: Kitchen, swap: Swap) -> Bool {
  kitchen.items.get(swap.dish) is some(item)
    and any line in item.parts { line.id == swap.line and line.stand_ins.has(swap.stand_in) }
}

pub spec fn is_offered(kitchen: Kitchen, dish: Id, swap: Swap) -> Bool {
  is_served_in(kitchen, dish, swap.dish) and is_recorded(kitchen, swap)
}

// Earlier orders of some dish that's cooked there had this stand-in.
pub spec fn has_touched(kitchen: Kitchen, stand_in: Id, equipment: Id) -> Bool {
  opaque

  claim if result {
    kitchen.items.get(equipment) is some(piece)
      and piece.kind == :equipment
      and kitchen.items.get(stand_in) is some(food)
      and food.kind != :equipment
  }

  any dish: Id {
    any swap: Swap {
      is_cooked_in(kitchen, dish, equipment)
        and is_offered(kitchen, dish, swap)
        and swap.stand_in == stand_in
    }
  }
}

// A recipe gets allergens from its parts and its equipment. Equipment gets them from every recipe
// that's cooked in it, and from every stand-in that can be served in one of those.
pub spec fn is_link(kitchen: Kitchen, to: Id, from: Id) -> Bool {
  includes(kitchen, to, from)
    or is_cooked_in(kitchen, to, from)
    or is_cooked_in(kitchen, from, to)
    or has_touched(kitchen, from, to)
}

pub spec fn is_route(kitchen: Kitchen, route: [Id], start: Id) -> Bool {
  route.size > 0
    and route[0] == start
    and every i in 1..route.size { is_link(kitchen, route[i - 1], route[i]) }
}

pub spec fn passes_equipment(kitchen: Kitchen, route: [Id]) -> Bool {
  any i in 0..route.size {
    kitchen.items.get(route[i]) is some(item) and item.kind == :equipment
  }
}

// Whether the first `count` items are all put together to order.
pub spec fn starts_with_dishes(kitchen: Kitchen, route: [Id], count: Int) -> Bool {
  every i in 0..route.size { i >= count or is_dish(kitchen, route[i]) }
}

pub spec fn takes_off(kitchen: Kitchen, tweak: Tweak, recipe: Id, part: Id) -> Bool {
  match tweak {
    :leave_off(garnish) => garnish == part and is_garnish_of(kitchen, recipe, part)
    :swap(swap) => swap.dish == recipe and swap.line == part and includes(kitchen, recipe, part)
  }
}

pub spec fn is_taken_off(kitchen: Kitchen, tweaks: [Tweak], recipe: Id, part: Id) -> Bool {
  any tweak in tweaks { takes_off(kitchen, tweak, recipe, part) }
}

// Changing one order cuts a route only on that order's own plate. Past a batch of sauce or a piece
// of equipment, the line was there before the order came in.
pub spec fn is_cut(kitchen: Kitchen, route: [Id], tweaks: [Tweak]) -> Bool {
  any i in 1..route.size {
    starts_with_dishes(kitchen, route, i) and is_taken_off(kitchen, tweaks, route[i - 1], route[i])
  }
}

pub spec fn is_open_route(kitchen: Kitchen, route: [Id], start: Id, tweaks: [Tweak]) -> Bool {
  is_route(kitchen, route, start) and not is_cut(kitchen, route, tweaks)
}

// What's recorded at the end of a route. Nobody knows what's in a recipe that has no parts yet.
pub spec fn mark_at_end(kitchen: Kitchen, route: [Id], allergen: Allergen) -> Mark {
  item = kitchen.items.get(route[route.size - 1]) else return :unknown
  if item.kind == :ingredient { return item.label.marks.get(allergen) else :unknown }
  if item.kind != :equipment and item.parts.size == 0 { :unknown } else { :absent }
}

pub spec fn reaches(kitchen: Kitchen, source: Id, dish: Id) -> Bool {
  any route: Route {
    is_route(kitchen, route.ids, dish) and route.ids[route.ids.size - 1] == source
  }
}

// It reaches the dish as that's served, or a stand-in that could be served in it.
pub spec fn could_reach(kitchen: Kitchen, source: Id, dish: Id) -> Bool {
  reaches(kitchen, source, dish) or any swap: Swap {
    is_offered(kitchen, dish, swap) and reaches(kitchen, source, swap.stand_in)
  }
}
