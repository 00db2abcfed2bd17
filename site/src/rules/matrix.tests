// Compares the matrix with the slow model, on kitchens that are drawn at random.
import ./drawn { all_kitchens, drawn_kitchen, drawn_out_of_season, drawn_with_stand_ins, varied }
import ./model { best_orders, spread, strongest }
import ./paths { failed_swaps, obstacle, paths_to }

test "every mark agrees with the model" (seed: u64) {
  kitchen = each(all_kitchens(seed))
  rows = Map.of(kitchen.items.keys(), id => (id, row_for(kitchen, id)))
  for allergen in varied + [:soy] {
    for id, marks in spread(kitchen, allergen) {
      finding = rows[id].cell(allergen).finding
      expect finding.mark() == strongest(marks)
      expect finding.has_unknown == marks.has(:unknown)
    }
  }
}

test "an omission is suggested whenever one works, with nothing needless" (seed: u64) {
  kitchen = drawn_kitchen(seed)
  rows = rows_of(kitchen, :dish)
  for allergen in varied {
    marks = spread(kitchen, allergen)
    for row in rows {
      leave_off = row.cell(allergen).tweaks.map(tweak => tweak.line())
      best = best_orders(kitchen, [marks], row.id)
      expect if best.is_empty() { leave_off.is_empty() } else { best.has(leave_off.sorted()) }
    }
  }
}

test "a mark's paths are real, and account for all of it" (seed: u64) {
  kitchen = each(all_kitchens(seed))
  for allergen in varied {
    for id, marks in spread(kitchen, allergen) {
      found = paths_to(kitchen, id, allergen)
      expect (found.first()?.mark else :absent) == strongest(marks)
      expect found.any(path => path.mark == :unknown) == marks.has(:unknown)
      for path in found {
        stops = path.steps + [id]
        expect stops[0] == path.source and model.is_path(kitchen, stops)
      }
    }
  }
}

test "a garnish is said not to be enough only if a real path would remain" (seed: u64) {
  kitchen = each(all_kitchens(seed))
  for allergen in varied {
    marks = spread(kitchen, allergen)
    for dish in kitchen.all(:dish) {
      garnishes = model.all_garnishes(kitchen, dish)
      is_tempting = garnishes.any(id => strongest(marks[id]) != :absent)
      found = obstacle(kitchen, dish, allergen)
      expect (found is not none)
        == (is_tempting and not model.is_clean(kitchen, [marks], dish, garnishes))
      if found is some(it) {
        expect model.is_path(kitchen, it.path.steps + [dish])
        expect strongest(marks[it.path.source]) != :absent
      }
    }
  }
}

test "where nothing is suggested, each stand-in for a carrier has a real path left" (seed: u64) {
  kitchen = each(drawn_with_stand_ins(seed), drawn_out_of_season(seed))
  for allergen in varied {
    marks = spread(kitchen, allergen)
    for row in rows_of(kitchen, :dish).filter(it => it.cell(allergen).tweaks.is_empty()) {
      found = failed_swaps(kitchen, row.id, allergen)
      expect found.filter(it => it.line.dish == row.id).map(it => it.line.id)
        == kitchen.items[row.id].parts
          .filter(it => not it.stand_ins.is_empty() and strongest(marks[it.id]) != :absent)
          .map(it => it.id)

      for failed in found {
        at = kitchen.items[failed.line.dish].parts.find_where(it => it.id == failed.line.id)
          else panic("it's a line")
        for stand_in in kitchen.items[failed.line.dish].parts[at].stand_ins {
          expect failed.off_menu.has(stand_in) == kitchen.items[stand_in].is_off_menu
          if failed.off_menu.has(stand_in) { continue }
          var swapped = copy kitchen
          swapped.add_part(failed.line.dish, stand_in)
          path = failed.paths[stand_in]
          expect model.is_path(swapped, path.steps + [row.id])
          expect strongest(marks[path.source]) != :absent
        }
      }
    }
  }
}

test "the drawn kitchens often have each of the hard cases" {
  var met = Map<Text, Int>()
  for seed in 0..200 {
    for case in hard_cases(drawn_kitchen(u64(seed))) { met.get_or_insert(case, 0) += 1 }
  }

  expect met.size == 7 and met.all((_, kitchens) => kitchens >= 5)
}

fn hard_cases(kitchen: Kitchen) -> Set<Text> {
  var cases = Set<Text>()
  spreads = varied.map(allergen => spread(kitchen, allergen))
  if kitchen.items.any((_, it) => it.kind.is_recipe and it.parts.is_empty()) {
    cases.add("an empty recipe")
  }

  for dish in kitchen.all(:dish) {
    (item, garnishes) = (kitchen.items[dish], model.all_garnishes(kitchen, dish))
    for order in best_orders(kitchen, spreads, dish) {
      if spreads.count(marks => strongest(marks[dish]) != :absent) > 1 {
        cases.add("an omission for several allergens")
      }

      if order.any(id => not item.has_part(id)) { cases.add("an omission from an inner dish") }
      if not order.is_empty() and item.parts.all(part => part.is_garnish) {
        cases.add("an omission from a dish that's all garnish")
      }
    }

    for marks in spreads {
      if best_orders(kitchen, [marks], dish).size > 0 { continue }
      if model.is_clean(kitchen, [marks], dish, garnishes) {
        is_nested = item.parts.any(part => not part.is_garnish)
        cases.add(if is_nested { "an empty dish inside a dish" } else { "an empty plate" })
      } else if marks[dish].has(:contains)
          and item.equipment.any(id => marks[id].has(:may_contain)) {
        cases.add("a trace on the dish's equipment")
      }
    }
  }

  cases
}
