// Why a supplier change leaves advice as it was, unless it reaches a stand-in.
part of advice

// Advice depends only on the recipes, and on the labels that reach its stand-ins.
pub proof fn ignores_other_labels(
  a: Kitchen,
  b: Kitchen,
  dish: Id,
  tweaks: [Tweak],
  first: Advice,
  second: Advice,
) {
  require have_same_recipes(a, b)
  require every tweak in tweaks {
    if tweak is :swap(swap) { have_same_sources(a, b, swap.stand_in) }
  }

  require is_advice_for(a, dish, tweaks, first) and is_advice_for(b, dish, tweaks, second)
  claim first == second

  line_names.ignores_labels(a, b, dish, tweaks)
  swaps = tweaks.filter_map(tweak => tweak.as_swap())
  prove every i, swap in swaps { first.swaps[i] == second.swaps[i] } by {
    is_described_alike(a, b, dish, swap, first.swaps[i], second.swaps[i])
  }
}

proof fn is_described_alike(
  a: Kitchen,
  b: Kitchen,
  dish: Id,
  swap: Swap,
  first: Replacement,
  second: Replacement,
) {
  require have_same_recipes(a, b) and have_same_sources(a, b, swap.stand_in)
  require describes(a, dish, swap, first) and describes(b, dish, swap, second)
  claim first == second

  line_names.ignores_labels(a, b, dish, [])
  prove every mark: Mark {
    brought(a, swap.stand_in, mark) == brought(b, swap.stand_in, mark)
  } by {
    brings_the_same(a, b, swap.stand_in, mark)
  }
}

proof fn brings_the_same(a: Kitchen, b: Kitchen, id: Id, mark: Mark) {
  require have_same_recipes(a, b) and have_same_sources(a, b, id)
  claim brought(a, id, mark) == brought(b, id, mark)

  locality.have_same_routes(a, b, id, [])
  prove every it: Allergen { is_in(a, id, [], it) == is_in(b, id, [], it) }
  prove every it: Allergen { may_be_in(a, id, [], it) == may_be_in(b, id, [], it) }
  prove every it: Allergen { has_unknown(a, id, [], it) == has_unknown(b, id, [], it) }
  filter_same(a.tracked, it => brings(a, id, it, mark), it => brings(b, id, it, mark))
}
