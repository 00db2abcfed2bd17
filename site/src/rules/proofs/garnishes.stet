// Why leaving off the garnishes that must go is as good as any omission can be.
part of garnishes

proof fn is_the_best_omission(kitchen: Kitchen, dish: Id, omissions: [Tweak], avoided: [Allergen]) {
  require has_every_omission(kitchen, dish, omissions)

  spec chosen = must_go(kitchen, dish, omissions, avoided)
  claim only_omits(chosen) and are_all_needed(kitchen, dish, chosen, avoided)
  claim is_free_of(kitchen, dish, chosen, avoided) == is_free_of(kitchen, dish, omissions, avoided)
  claim works(kitchen, dish, chosen, avoided) or no_omission_works(kitchen, dish, avoided)

  orders.must_go_is_enough(kitchen, dish, omissions, avoided)
  prove every other: List<Tweak> {
    if only_omits(other) and works(kitchen, dish, other, avoided) {
      is_free_of(kitchen, dish, omissions, avoided) and leaves_food(kitchen, dish, chosen)
    }
  } by {
    orders.keeps_all_it_can(kitchen, dish, omissions, other, avoided)
  }
}

// The omissions and their order don't depend on any label.
pub proof fn ignores_labels(a: Kitchen, b: Kitchen, dish: Id) {
  require have_same_recipes(a, b)
  claim if omissions_of(a, dish) returns first and omissions_of(b, dish) returns second {
    first == second
  }

  plates.ignores_labels(a, b, dish)
}
