import ./builders { toast_kitchen }
import ./sample { named, sample_kitchen }

// What Redo and then Undo would say of an edit to the sample.
fn both_ways(make_change: fn(edit Kitchen) fails kitchen.Refusal) -> (Text, Text) {
  before = sample_kitchen()
  var after = copy before
  make_change(edit after)
  (describe(before, after), describe(after, before))
}

test "one mark is told by its ingredient, its allergen and its new value" {
  (mark, words) = each(
    (Mark.contains, "Beef now contains tree nuts."),
    (:may_contain, "Beef may now contain tree nuts."),
    (:unknown, "Beef is now unknown for tree nuts."),
  )
  expect both_ways(it => it.set_mark(named(it, "Beef"), :tree_nuts, mark))
    == (words, "Beef is now absent for tree nuts.")
}

test "every other kind of edit has a short description" {
  [beef, rice, fries, fryer] = ["Beef", "Rice", "Fries", "Fryer"].map(
    name => named(sample_kitchen(), name)
  ) else panic("four names")

  expect both_ways(it => for id in [beef, rice] { it.set_mark(id, :soy, :contains) }).0
    == "Changed 2 marks for Beef and Rice."
  expect both_ways(it => it.add_part(fries, it.add(:ingredient, "Salt")))
    == (
      "Brought back Salt. Changed the recipe for Fries.",
      "Removed Salt. Changed the recipe for Fries.",
    )
  expect both_ways(it => it.set_equipment(fries, fryer, false)).0 == "Changed the recipe for Fries."
  expect both_ways(it => it.rename(beef, "Chuck"))
    == ("Renamed Beef to Chuck.", "Renamed Chuck to Beef.")
  expect both_ways(it => it.set_supplier(beef, "Metro")).0 == "Changed the supplier of Beef."
  expect both_ways(it => it.name = "")
    == ("The restaurant now has no name.", "The restaurant is now The Copper Pot.")
  expect both_ways(it => it.track([:soy, :milk])).0 == "The columns are now milk and soy."
}

test "dishes are said to be on or off the menu, though a backup can move several at once" {
  expect both_ways(it => it.set_on_menu(named(it, "Beet salad"), false))
    == ("Beet salad is off the menu.", "Beet salad is on the menu.")

  salads = ["Beet salad", "Caesar salad"]
  expect both_ways(it => for name in salads { it.set_on_menu(named(it, name), false) }).0
    == "Caesar salad and Beet salad are off the menu."
}

test "another kitchen's items aren't taken for the ones that had their ids" {
  expect describe(sample_kitchen(), toast_kitchen())
    .ends_with("Removed 53 items. Brought back Bread and Toast.")
}
