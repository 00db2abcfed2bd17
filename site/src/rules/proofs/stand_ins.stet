// Why a supplier change leaves the same lines to swap.
part of stand_ins

// The lines and their order don't depend on any label.
pub proof fn ignores_labels(a: Kitchen, b: Kitchen, dish: Id) {
  require have_same_recipes(a, b)
  claim if swappable_lines(a, dish) returns first and swappable_lines(b, dish) returns second {
    first == second
  }

  if swaps_of(a, dish) returns first and swaps_of(b, dish) returns second {
    prove is_plain(a, dish) == is_plain(b, dish)
    if not is_plain(a, dish) {
      have_same_dishes(a, b, dish)
      prove every id: Id { swaps_at(a, id) == swaps_at(b, id) }
    }

    prove first == second
  }
}

proof fn have_same_dishes(a: Kitchen, b: Kitchen, dish: Id) {
  require have_same_recipes(a, b)
  claim if served_dishes(a, dish) returns first and served_dishes(b, dish) returns second {
    first == second
  }

  plates.ignores_labels(a, b, dish)
  if plated_ids(a, dish) returns first and plated_ids(b, dish) returns _ {
    filter_same(first + [dish], id => a.is_a(id, :dish), id => b.is_a(id, :dish))
  }
}
