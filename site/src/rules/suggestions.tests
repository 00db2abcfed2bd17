import random
import ./builders { cook, diner, stock, stock_with }
import ./drawn { drawn_out_of_season, drawn_with_stand_ins, varied }
import ./model { good_orders, spread, subsets }

fn swap(dish: Id, line: Id, stand_in: Id) -> Tweak { :swap(Swap { dish, line, stand_in }) }

test "a line gets its first stand-in that works for all the allergens" {
  var d = diner()
  (almond, lettuce) = (swap(d.burger, d.bun, d.almond_bun), swap(d.burger, d.bun, d.lettuce))
  expect suggestion(d.kitchen, d.burger, [:tree_nuts]) == some([])
  expect suggestion(d.kitchen, d.burger, [:milk]) == some([:leave_off(d.cheddar)])
  expect suggestion(d.kitchen, d.burger, [:gluten]) == some([almond])
  expect suggestion(d.kitchen, d.burger, [:milk, :gluten]) == some([lettuce, :leave_off(d.cheddar)])

  d.kitchen.set_mark(d.almond_bun, :gluten, :unknown)
  expect suggestion(d.kitchen, d.burger, [:gluten]) == some([lettuce])
  d.kitchen.set_mark(d.lettuce, :gluten, :unknown)
  expect suggestion(d.kitchen, d.burger, [:gluten]) is none
}

test "a stand-in doesn't lose its garnish or make its own swaps" {
  var d = diner()
  pie = stock_with(edit d.kitchen, "Pie", [:milk, :gluten])
  lunch = cook(edit d.kitchen, :dish, "Lunch", [pie])
  d.kitchen.add_stand_in(lunch, pie, d.burger)
  expect suggestion(d.kitchen, lunch, [each(Allergen.milk, :gluten)]) is none
}

test "an inner dish is only swapped whole if changing it from inside isn't enough" {
  var d = diner()
  rice = stock(edit d.kitchen, "Rice", :absent)
  combo = cook(edit d.kitchen, :dish, "Combo", [d.burger])
  d.kitchen.add_stand_in(combo, d.burger, rice)
  expect suggestion(d.kitchen, combo, [:gluten]) == some([swap(d.burger, d.bun, d.almond_bun)])

  d.kitchen.set_mark(d.beef, :gluten, :may_contain)
  expect suggestion(d.kitchen, combo, [:milk, :gluten]) == some([swap(combo, d.burger, rice)])
}

test "a side dish is left off if that's all it takes, and is changed from inside otherwise" {
  var d = diner()
  lunch = cook(edit d.kitchen, :dish, "Lunch", [d.beef], garnishes: [d.burger])
  expect suggestion(d.kitchen, lunch, [:gluten]) == some([:leave_off(d.burger)])

  d.kitchen.add_part(lunch, d.bun)
  d.kitchen.add_stand_in(lunch, d.bun, d.lettuce)
  expect suggestion(d.kitchen, lunch, [:gluten])
    == some([swap(d.burger, d.bun, d.almond_bun), swap(lunch, d.bun, d.lettuce)])
}

test "a plate that leaving off would empty gets one swap, as far in as it can be" {
  var d = diner()
  board = cook(edit d.kitchen, :dish, "Board", [], garnishes: [d.cheddar])
  platter = cook(edit d.kitchen, :dish, "Platter", [board])
  feast = cook(edit d.kitchen, :dish, "Feast", [platter])
  d.kitchen.add_stand_in(feast, platter, d.beef)
  expect suggestion(d.kitchen, feast, [:milk]) == some([swap(feast, platter, d.beef)])

  d.kitchen.add_stand_in(platter, board, d.lettuce)
  inner = swap(platter, board, d.lettuce)
  expect suggestion(d.kitchen, feast, [:milk]) == some([inner])

  d.kitchen.add_part(feast, board)
  d.kitchen.add_stand_in(feast, board, d.beef)
  expect suggestion(d.kitchen, feast, [:milk]) == some([inner, :leave_off(d.cheddar)])
}

test "twenty lines with three stand-ins each are answered without trying their combinations" {
  var kitchen = Kitchen(), expected = List<Tweak>()
  dish = kitchen.add(:dish, "Feast")
  for n in 0..20 {
    line = stock(edit kitchen, "Line {n}", :contains)
    kitchen.add_part(dish, line)
    for mark in [allergens.Mark.unknown, :may_contain, :absent] {
      stand_in = stock(edit kitchen, "{mark.title} {n}", mark)
      kitchen.add_stand_in(dish, line, stand_in)
      if mark == :absent { expected.push(swap(dish, line, stand_in)) }
    }
  }

  expect suggestion(kitchen, dish, Allergen.all) == some(expected)
}

// Dishes inside dishes, many of them all garnish, which the usual drawn kitchens seldom have.
fn drawn_nest(seed: u64) -> Kitchen {
  var rng = random.new(seed), kitchen = Kitchen(), dishes = List<Id>()
  cheeses = ["Brie", "Feta"].map(name => stock_with(edit kitchen, name, [:milk]))
  fruits = ["Figs", "Pears"].map(name => stock_with(edit kitchen, name, []))
  for n in 0..5 {
    dish = kitchen.add(:dish, "Dish {n}")
    for _ in 0..=rng.below(2) {
      is_side = n > 0 and rng.below(4) > 0
      line = if is_side { dishes[rng.below(n)] } else { cheeses[rng.below(2)] }
      if kitchen.items[dish].has_part(line) { continue }
      kitchen.add_part(dish, line)
      if rng.below(5) < (if is_side { 1 } else { 4 }) {
        kitchen.set_garnish(dish, line, true)
      } else if rng.below(3) > 0 {
        kitchen.add_stand_in(dish, line, fruits[rng.below(2)])
      }
    }

    dishes.push(dish)
  }

  kitchen
}

test "a suggestion is one that the model allows, and there's one whenever anything works" (
  seed: u64,
) {
  kitchen = each(drawn_with_stand_ins(seed), drawn_nest(seed), drawn_out_of_season(seed))
  spreads = Map.of(varied, allergen => (allergen, spread(kitchen, allergen)))
  for avoided in subsets(varied)[1..] {
    for dish in kitchen.all(:dish) {
      good = good_orders(kitchen, avoided.map(allergen => spreads[allergen]), dish)
      match suggestion(kitchen, dish, avoided) {
        some(tweaks) => expect good.has(Set.of(tweaks)) and Set.of(tweaks).size == tweaks.size
        none => expect good.is_empty()
      }
    }
  }
}

test "the drawn kitchens often have each of the hard cases" {
  var met = Map<Text, Int>()
  for seed in 0..200 {
    for kitchen in [drawn_with_stand_ins(u64(seed)), drawn_nest(u64(seed))] {
      for dish in kitchen.all(:dish) {
        for case in hard_cases(kitchen, dish) { met.get_or_insert(case, 0) += 1 }
      }
    }
  }

  expect met.size == 6 and met.all((_, dishes) => dishes >= 5)
}

test "the drawn kitchens often pass over a stand-in that's off the menu" {
  var met = 0
  for seed in 0..200 {
    (all_on, some_off) = (drawn_with_stand_ins(u64(seed)), drawn_out_of_season(u64(seed)))
    for dish in all_on.all(:dish) {
      met += varied.count(it => suggestion(all_on, dish, [it]) != suggestion(some_off, dish, [it]))
    }
  }

  expect met >= 5
}

fn hard_cases(kitchen: Kitchen, dish: Id) -> Set<Text> {
  var cases = Set<Text>()
  tweaks = suggestion(kitchen, dish, [:milk]) else []
  for tweak in tweaks {
    :swap(it) = tweak else continue
    if it.dish != dish { cases.add("a swap in an inner dish") }
    if kitchen.is_a(it.line, :dish) { cases.add("a dish that's swapped whole") }
    if kitchen.items[it.stand_in].kind.is_recipe { cases.add("a recipe that stands in") }
    if stand_ins_for(kitchen, it.dish, it.line)[0] != it.stand_in { cases.add("a later stand-in") }
    if tweaks.any(other => not other.is_swap()) { cases.add("a swap with an omission") }
    if is_clear(kitchen, dish, [:milk], omissions_of(kitchen, dish)) { cases.add("an empty plate") }
  }

  cases
}
