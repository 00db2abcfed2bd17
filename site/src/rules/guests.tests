import ./drawn { all_kitchens, varied }
import ./model { dishes_on_menu, good_orders, spread, subsets }

test "a guest's three lists agree with the model, for any mix of allergens" (seed: u64) {
  kitchen = each(all_kitchens(seed))
  for avoided in subsets(varied)[1..] {
    spreads = avoided.map(allergen => spread(kitchen, allergen))
    best = Map.of(dishes_on_menu(kitchen), dish => (dish, good_orders(kitchen, spreads, dish)))

    choices = choices_for(kitchen, avoided)
    expect choices.as_served == best.keys().filter(dish => best[dish].has(Set()))
    expect choices.ruled_out == best.keys().filter(dish => best[dish].is_empty())
    expect choices.adjusted.map(order => order.dish)
      == best.keys().filter(dish => best[dish].any(order => not order.is_empty()))
    expect choices.adjusted.all(order => best[order.dish].has(Set.of(order.tweaks)))
  }
}
