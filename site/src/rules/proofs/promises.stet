// Steps toward the promises about the online menu.
part of promises

proof fn a_sound_cell_warns(kitchen: Kitchen, dish: Id, route: [Id], cell: Cell, entry: Entry) {
  require is_sound(kitchen, dish, entry.allergen, cell) and entry.finding == cell.finding
  require is_advice_for(kitchen, dish, cell.tweaks, entry.advice())
  claim if is_route(kitchen, route, dish) { warns_of(kitchen, route, entry) }
}

proof fn is_listed_alike(a: Kitchen, b: Kitchen, dish: Id) {
  require have_same_recipes(a, b) and have_same_plates(a, b, dish)
  claim if as_listed(a, dish) returns first and as_listed(b, dish) returns second {
    first == second
  }

  if as_listed(a, dish) returns first and as_listed(b, dish) returns second {
    matrix.ignores_other_labels(a, b, dish)
    prove every i, entry in first.entries { entry == second.entries[i] } by {
      cell = row_for(a, dish).cell(a.tracked[i])
      prove cell == row_for(b, dish).cell(a.tracked[i]) and is_sound(a, dish, a.tracked[i], cell)
      is_worded_alike(a, b, dish, cell, entry, second.entries[i])
    }
  }
}

proof fn is_worded_alike(
  a: Kitchen,
  b: Kitchen,
  dish: Id,
  cell: Cell,
  first: Entry,
  second: Entry,
) {
  require have_same_recipes(a, b)
    and have_same_plates(a, b, dish)
    and is_sound(a, dish, first.allergen, cell)
  require is_advice_for(a, dish, cell.tweaks, first.advice())
  require is_advice_for(b, dish, cell.tweaks, second.advice())
  claim first.advice() == second.advice()

  advice.ignores_other_labels(a, b, dish, cell.tweaks, first.advice(), second.advice())
}

proof fn columns_are_kept(a: Kitchen, b: Kitchen, dish: Id) {
  require a.tracked == b.tracked
  claim if as_listed(a, dish) returns first and as_listed(b, dish) returns second {
    changes.have_same_columns(first, second)
  }

  prove a.tracked.all_distinct(allergen => allergen)
}

proof fn keeps_its_plate(before: Kitchen, switch: Switch, after: Kitchen, dish: Id) {
  require is_relabeled(before, after, switch.labels)
  require every ingredient, _ in switch.labels { not routes.could_reach(before, ingredient, dish) }
  claim have_same_plates(before, after, dish)

  keeps_its_sources(before, switch, after, dish)
  prove every swap: Swap {
    if routes.is_offered(before, dish, swap) { have_same_sources(before, after, swap.stand_in) }
  } by {
    keeps_its_sources(before, switch, after, swap.stand_in)
  }
}

proof fn keeps_its_sources(before: Kitchen, switch: Switch, after: Kitchen, dish: Id) {
  require is_relabeled(before, after, switch.labels)
  require every ingredient, _ in switch.labels { not routes.reaches(before, ingredient, dish) }
  claim have_same_sources(before, after, dish)

  prove every route: Route {
    if is_route(before, route.ids, dish) { not switch.labels.has(route.ids[route.ids.size - 1]) }
  }
}

proof fn any_supplier_will_do(before: Kitchen, switch: Switch, a: Kitchen, b: Kitchen, dish: Id) {
  require is_relabeled(before, a, switch.labels) and is_relabeled(before, b, switch.labels)
  claim have_same_recipes(a, b) and have_same_sources(a, b, dish)

  prove every id, _ in before.items {
    every allergen: Allergen {
      a.items[id].label.marks.get(allergen) == b.items[id].label.marks.get(allergen)
    }
  }

  prove every route: Route {
    every allergen: Allergen {
      if is_route(a, route.ids, dish) {
        mark_at_end(a, route.ids, allergen) == mark_at_end(b, route.ids, allergen)
      }
    }
  } by {
    cases before.items.has(route.ids[route.ids.size - 1])
  }
}
