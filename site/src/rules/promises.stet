// The rules of SPEC.md, said about the cells that the page shows. Each is proved for every kitchen,
// and for every route of any length. routes.stet says what a route is.
import ./advice { advice_for, is_advice_for }
import ./allergens { Allergen, Mark }
import ./changes { differs_at, is_same_row, reads_the_same }
import ./garnishes { omission, only_omits }
import ./guests { choices_for }
import ./kitchen { Id, Kitchen, have_same_recipes }
import ./line_names { name_in }
import ./locality { have_same_plates, have_same_sources }
import ./matrix { Cell, is_sound, row_for, rows_of }
import ./menu { Dish, Entry, Menu, carries, is_aligned, menu_of, wording }
import ./orders { leaves_food, works }
import ./routes { Route, is_cut, is_route, mark_at_end, passes_equipment }
import ./suggestions { suggestion }
import ./suppliers { Switch, affected_dishes, as_listed, is_relabeled }
import ./tweaks { Swap, Tweak }

part proofs/promises

pub proof fn unknown_is_never_absent(
  kitchen: Kitchen,
  dish: Id,
  allergen: Allergen,
  route: List<Id>,
) {
  require is_route(kitchen, route, dish) and mark_at_end(kitchen, route, allergen) == :unknown
  claim if row_for(kitchen, dish) returns row {
    row.cell(allergen).finding.mark() != :absent and row.cell(allergen).finding.has_unknown
  }
}

pub proof fn an_allergen_reaches_every_dish(
  kitchen: Kitchen,
  dish: Id,
  allergen: Allergen,
  route: List<Id>,
) {
  require is_route(kitchen, route, dish) and not passes_equipment(kitchen, route)
  require mark_at_end(kitchen, route, allergen) == :contains
  claim if row_for(kitchen, dish) returns row { row.cell(allergen).finding.mark() == :contains }
}

pub proof fn a_trace_reaches_every_dish(
  kitchen: Kitchen,
  dish: Id,
  allergen: Allergen,
  route: List<Id>,
) {
  require is_route(kitchen, route, dish)
  require mark_at_end(kitchen, route, allergen) is :contains | :may_contain
  claim if row_for(kitchen, dish) returns row {
    row.cell(allergen).finding.mark() is :contains | :may_contain
  }
}

pub proof fn a_suggestion_cuts_every_route(
  kitchen: Kitchen,
  dish: Id,
  allergen: Allergen,
  route: List<Id>,
) {
  require is_route(kitchen, route, dish) and mark_at_end(kitchen, route, allergen) != :absent
  claim if row_for(kitchen, dish) returns row {
    tweaks = row.cell(allergen).tweaks
    tweaks.size == 0 or is_cut(kitchen, route, tweaks)
  }
}

// This is the harm that matters most, and doesn't rest on what it means to cut a route: nobody is
// told to leave off or swap a line when the dish's own fryer would still carry the allergen.
pub proof fn no_suggestion_cleans_a_fryer(
  kitchen: Kitchen,
  dish: Id,
  allergen: Allergen,
  route: List<Id>,
) {
  require is_route(kitchen, route, dish) and mark_at_end(kitchen, route, allergen) != :absent
  require route.size > 1 and kitchen.is_a(route[1], :equipment)
  claim if row_for(kitchen, dish) returns row { row.cell(allergen).tweaks.size == 0 }

  // Equipment is neither a line nor a dish, so the route stays open whatever is taken off.
  prove every tweaks: List<Tweak> {
    routes.is_open_route(kitchen, Route { ids: route }.ids, dish, tweaks)
  }
}

// Nothing that's recorded, whether an allergen, a trace or an unknown, comes in with a stand-in.
pub proof fn a_stand_in_brings_no_route(
  kitchen: Kitchen,
  dish: Id,
  avoided: List<Allergen>,
  swap: Swap,
  route: List<Id>,
) {
  require is_route(kitchen, route, swap.stand_in)
  claim if suggestion(kitchen, dish, avoided) returns found {
    if found is some(tweaks) and tweaks.has(:swap(swap)) {
      every allergen in avoided { mark_at_end(kitchen, route, allergen) == :absent }
    }
  }

  prove routes.is_open_route(kitchen, Route { ids: route }.ids, swap.stand_in, [])
}

// A guest may combine two notes, so a swap for one allergen has to own up to all the others.
pub proof fn no_swap_hides_an_allergen(
  kitchen: Kitchen,
  dish: Id,
  tweaks: List<Tweak>,
  swap: Swap,
  allergen: Allergen,
  route: List<Id>,
) {
  require tweaks.has(:swap(swap)) and kitchen.tracked.has(allergen)
  require is_route(kitchen, route, swap.stand_in)
    and mark_at_end(kitchen, route, allergen) != :absent
  claim if advice_for(kitchen, dish, tweaks) returns said {
    any it in said.swaps {
      it.stand_in == name_in(kitchen, dish, swap.stand_in)
        and (it.contains + it.may_contain + it.unknown).has(allergen)
    }
  }

  prove routes.is_open_route(kitchen, Route { ids: route }.ids, swap.stand_in, [])

  swaps = tweaks.filter_map(tweak => tweak.as_swap())
  prove swaps.has(swap)
  prove any mark: Mark {
    mark != :absent and advice.brought(kitchen, swap.stand_in, mark).has(allergen)
  }
}

// Where nothing stands in, equipment only hears from its own recipes, and only omissions are made.
pub proof fn no_stand_ins_change_nothing(kitchen: Kitchen, dish: Id, avoided: List<Allergen>) {
  require every _, item in kitchen.items {
    every part in item.parts { part.stand_ins.size == 0 }
  }

  claim every from: Id {
    every to: Id { not routes.has_touched(kitchen, from, to) }
  }

  claim if suggestion(kitchen, dish, avoided) returns found
      and omission(kitchen, dish, avoided) returns omitted {
    found == omitted
  }

  prove every tweaks: List<Tweak> {
    if works(kitchen, dish, tweaks, avoided) { only_omits(tweaks) }
  }
}

pub proof fn no_plate_is_left_empty(kitchen: Kitchen, dish: Id, allergen: Allergen) {
  claim if row_for(kitchen, dish) returns row {
    tweaks = row.cell(allergen).tweaks
    tweaks.size == 0 or leaves_food(kitchen, dish, tweaks)
  }
}

// A matrix that warned of everything and suggested nothing would keep the rules above, so these two
// are their other half.
pub proof fn no_suggestion_is_missed(
  kitchen: Kitchen,
  dish: Id,
  allergen: Allergen,
  tweaks: List<Tweak>,
) {
  require works(kitchen, dish, tweaks, [allergen])
  claim if row_for(kitchen, dish) returns row {
    row.cell(allergen).finding.mark() == :absent or row.cell(allergen).tweaks.size > 0
  }
}

pub proof fn no_false_alarm(kitchen: Kitchen, dish: Id, allergen: Allergen) {
  require every route: Route {
    if is_route(kitchen, route.ids, dish) { mark_at_end(kitchen, route.ids, allergen) == :absent }
  }

  claim if row_for(kitchen, dish) returns row { row.cell(allergen).finding.mark() == :absent }
}

pub proof fn the_menu_has_each_dish_once(kitchen: Kitchen, id: Id) {
  claim if rows_of(kitchen, :dish) returns rows and menu_of(kitchen, rows) returns menu {
    menu.dishes.count(dish => dish.id == id)
      == if kitchen.is_a(id, :dish) and not kitchen.is_off_menu(id) { 1 } else { 0 }
  }

  if rows_of(kitchen, :dish) returns rows and menu_of(kitchen, rows) returns menu {
    served = rows.filter(row => not kitchen.is_off_menu(row.id))
    prove menu.dishes.count(dish => dish.id == id) == served.count(row => row.id == id)
    prove served.count(row => row.id == id) <= rows.count(row => row.id == id)
  }
}

// This is the harm to a guest, in the words that they read.
pub proof fn the_menu_hides_no_route(kitchen: Kitchen, route: List<Id>) {
  claim if rows_of(kitchen, :dish) returns rows and menu_of(kitchen, rows) returns menu {
    every dish in menu.dishes {
      every entry in dish.entries {
        if is_route(kitchen, route, dish.id) { warns_of(kitchen, route, entry) }
      }
    }
  }

  if rows_of(kitchen, :dish) returns rows and menu_of(kitchen, rows) returns menu {
    served = rows.filter(row => not kitchen.is_off_menu(row.id))
    prove every i, dish in menu.dishes {
      every at, entry in dish.entries {
        if is_route(kitchen, route, dish.id) { warns_of(kitchen, route, entry) }
      }
    } by {
      a_sound_cell_warns(kitchen, dish.id, route, served[i].cell(kitchen.tracked[at]), entry)
    }
  }
}

// Unless the route is harmless, the entry doesn't read "Absent", and any changes that it names
// would cut the route.
spec fn warns_of(kitchen: Kitchen, route: [Id], entry: Entry) -> Bool {
  if mark_at_end(kitchen, route, entry.allergen) == :absent { return true }
  wording(entry) != "Absent"
    and wording(entry) != "Absent*"
    and (not entry.has_advice() or any tweaks: List<Tweak> {
      is_advice_for(kitchen, route[0], tweaks, entry.advice()) and is_cut(kitchen, route, tweaks)
    })
}

// A guest can't order a dish that's off, either by itself or in place of a line of another.
pub proof fn no_guest_is_offered_a_dish_that_is_off(
  kitchen: Kitchen,
  off: Id,
  avoided: List<Allergen>,
) {
  require kitchen.is_off_menu(off)
  claim if choices_for(kitchen, avoided) returns choices {
    not choices.as_served.has(off)
      and every order in choices.adjusted { order.dish != off and not swaps_in(order.tweaks, off) }
  }
}

pub proof fn the_menu_offers_no_dish_that_is_off(kitchen: Kitchen, off: Id) {
  require kitchen.is_off_menu(off)
  claim if rows_of(kitchen, :dish) returns rows and menu_of(kitchen, rows) returns menu {
    every dish in menu.dishes {
      dish.id != off and any row in rows {
        carries(kitchen, row, dish)
          and every allergen: Allergen { not swaps_in(row.cell(allergen).tweaks, off) }
      }
    }
  }
}

spec fn swaps_in(tweaks: [Tweak], id: Id) -> Bool {
  any tweak in tweaks { tweak is :swap(swap) and swap.stand_in == id }
}

// Every mark and note is worked out from the kitchen alone, so those are as they were too.
pub proof fn putting_a_dish_back_restores_the_kitchen(kitchen: Kitchen, dish: Id) {
  require kitchen.is_a(dish, :dish) and not kitchen.is_off_menu(dish)
  claim if off_and_back(kitchen, dish) returns after { identical(after, kitchen) }
}

fn off_and_back(take kitchen: Kitchen, dish: Id) -> Kitchen {
  kitchen.set_on_menu(dish, false)
  kitchen.set_on_menu(dish, true)
  kitchen
}

// A menu says that it's a sample if any ingredient in its kitchen came from one.
pub proof fn no_made_up_label_goes_unwarned(kitchen: Kitchen, id: Id) {
  require kitchen.items.get(id) is some(item) and item.is_from_sample
  claim if rows_of(kitchen, :dish) returns rows and menu_of(kitchen, rows) returns menu {
    menu.is_sample
  }
}

// If the cook is told that an export is current, it has no row that's wrong and lacks none. Every
// menu that the page makes is aligned, as `menu_of` claims.
pub proof fn a_current_export_has_the_same_rows(exported: Menu, now: Menu) {
  require is_aligned(exported) and is_aligned(now)
  claim if reads_the_same(exported, now) {
    every dish in exported.dishes { has_row(now, dish) }
      and every dish in now.dishes { has_row(exported, dish) }
  }

  prove every dish in exported.dishes + now.dishes {
    differs_at(exported, now, dish.name) or (has_row(exported, dish) and has_row(now, dish))
  } by {
    earlier = exported.dishes.filter(it => it.name == dish.name)
    later = now.dishes.filter(it => it.name == dish.name)
    prove earlier.has(dish) or later.has(dish)
  }
}

spec fn has_row(menu: Menu, dish: Dish) -> Bool {
  any other in menu.dishes { other.name == dish.name and is_same_row(other, dish) }
}

// `saved` is the kitchen once the change is made, under any supplier's name.
pub proof fn a_supplier_change_lists_every_dish_that_changes(
  kitchen: Kitchen,
  switch: Switch,
  saved: Kitchen,
  dish: Id,
) {
  require is_relabeled(kitchen, saved, switch.labels) and kitchen.is_a(dish, :dish)
  claim if affected_dishes(kitchen, switch) returns affected
      and as_listed(kitchen, dish) returns before
      and as_listed(saved, dish) returns after {
    affected.any(it => it.dish == dish and it.changes.size > 0) == not is_same_row(before, after)
  }

  if affected_dishes(kitchen, switch) returns affected
      and as_listed(kitchen, dish) returns before
      and as_listed(saved, dish) returns after {
    columns_are_kept(kitchen, saved, dish)
    if not suppliers.is_reached(kitchen, switch.labels, dish) {
      keeps_its_plate(kitchen, switch, saved, dish)
      is_listed_alike(kitchen, saved, dish)
    } else if suppliers.switched(kitchen, switch) returns tried {
      any_supplier_will_do(kitchen, switch, tried, saved, dish)

      // So the kitchen that was tried out lists this dish as the saved one does.
      is_listed_alike(tried, saved, dish)
      prove every it in affected {
        if it.dish == dish { it.changes == changes.changes_to(before, after) }
      }
    }
  }
}
