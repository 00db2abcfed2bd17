import random
import ./allergens { Mark }
import ./builders
import ./drawn { all_kitchens, drawn_label }
import ./model { all_stand_ins, menu_cell, spread }

// The marks that get to a dish if this ingredient alone has an allergen.
fn arriving(kitchen: Kitchen, ingredient: Id, dish: Id) -> Set<Mark> {
  var dyed = copy kitchen
  dyed.set_mark(ingredient, :celery, :contains)
  spread(dyed, :celery)[dish]
}

fn arrives(kitchen: Kitchen, ingredient: Id, dish: Id) -> Bool {
  arriving(kitchen, ingredient, dish).any(it => it is :contains | :may_contain)
}

test "a supplier change lists the dishes that the model reaches, and what changes" (seed: u64) {
  kitchen = each(all_kitchens(seed))
  var rng = random.new(seed), switch = Switch { supplier: "Stone Mill" }, after = copy kitchen
  for id in kitchen.all(:ingredient) {
    if rng.below(3) > 0 { continue }
    switch.labels[id] = drawn_label(edit rng)
    after.set_label(id, switch.labels[id])
  }

  affected = affected_dishes(kitchen, switch)
  for dish in kitchen.all(:dish) {
    listed = affected.filter(it => it.dish == dish)
    served = [dish] + all_stand_ins(kitchen, dish)
    sources = switch.labels.keys().filter(id => served.any(it => arrives(kitchen, id, it)))
    expect listed.size == if sources.is_empty() { 0 } else { 1 }
    for it in listed {
      expect it.exposures.keys() == sources
      for id, exposure in it.exposures {
        expect (exposure.swap is none) == arrives(kitchen, id, dish)
        end = exposure.swap?.stand_in else dish
        stops = [id] + exposure.between + if end == dish { [dish] } else { [] }
        expect exposure.is_trace == not arriving(kitchen, id, end).has(:contains)
        expect served.has(end) and stops.last() == end and model.is_path(kitchen, stops)
      }
    }

    changes = listed.flat_map(it => it.changes)
    if changes.is_empty() {
      expect as_listed(kitchen, dish).notes() == as_listed(after, dish).notes()
    }

    for allergen in kitchen.tracked {
      was = menu_cell(kitchen, spread(kitchen, allergen), dish)
      now = menu_cell(after, spread(after, allergen), dish)
      if changes.first_where(it => it.after.allergen == allergen) is some(change) {
        expect change.before.map(entry => entry.text()) == was and change.after.text() == now
        expect was != now or change.before?.advice() != change.after.advice()
      } else {
        expect was == now
      }
    }
  }

  expect affected
    == affected.sorted_by(it => (kitchen.items[it.dish].is_off_menu, it.changes.is_empty()))
}

test "a dish is said to change if only the garnish to leave off does" {
  var kitchen = Kitchen()
  (beets, feta, nuts) = (
    builders.stock(edit kitchen, "Beets", :absent),
    builders.stock(edit kitchen, "Feta", :contains),
    builders.stock(edit kitchen, "Walnuts", :absent),
  )
  _ = builders.cook(edit kitchen, :dish, "Salad", [beets], garnishes: [feta, nuts])

  var switch = Switch {}
  switch.labels[nuts] = kitchen.items[nuts].label
  switch.labels[nuts].set(:milk, :may_contain)
  changes = affected_dishes(kitchen, switch)[0].changes
  expect changes.map(it => (it.after.text(), it.after.advice().without))
    == [("Contains*", "Feta and Walnuts")]
}
