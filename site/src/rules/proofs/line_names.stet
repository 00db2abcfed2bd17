// Why a supplier change leaves every name as it was.
part of line_names

// What a line is called doesn't depend on any label.
pub proof fn ignores_labels(a: Kitchen, b: Kitchen, dish: Id, tweaks: [Tweak]) {
  require have_same_recipes(a, b)
  claim omission_wording(a, dish, tweaks) == omission_wording(b, dish, tweaks)
  claim every id: Id { name_in(a, dish, id) == name_in(b, dish, id) } by {
    unfold name_in(a, dish, id)
    unfold name_in(b, dish, id)
  }

  locality.have_same_lines(a, b, dish)
  prove every id: Id { a.name_of(id) == b.name_of(id) }
  prove every id: Id { counts_as_line(a, dish, id) == counts_as_line(b, dish, id) }
  prove every id: Id { has_namesake(a, dish, id) == has_namesake(b, dish, id) }
  prove every id: Id {
    every needs_kind: Bool { line_name(a, id, needs_kind) == line_name(b, id, needs_kind) }
  }

  left_off = tweaks.filter(tweak => not tweak.is_swap()).map(tweak => tweak.line())
  prove left_off.map(id => line_name(a, id, has_namesake(a, dish, id)))
    == left_off.map(id => line_name(b, id, has_namesake(b, dish, id)))
}
