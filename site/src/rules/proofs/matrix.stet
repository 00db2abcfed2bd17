// Why a supplier change leaves a row as it was, unless it reaches the dish or a stand-in.
part of matrix

// A row depends only on the recipes, and on the labels that reach it or its stand-ins.
pub proof fn ignores_other_labels(a: Kitchen, b: Kitchen, id: Id) {
  require have_same_recipes(a, b) and have_same_plates(a, b, id)
  claim if row_for(a, id) returns first and row_for(b, id) returns second {
    every allergen: Allergen { first.cell(allergen) == second.cell(allergen) }
  }

  if row_for(a, id) returns first and row_for(b, id) returns second {
    garnishes.ignores_labels(a, b, id)
    stand_ins.ignores_labels(a, b, id)
    prove every allergen: Allergen {
      first.cell(allergen).finding == second.cell(allergen).finding
    } by {
      findings_agree(
        a,
        b,
        id,
        allergen,
        first.cell(allergen).finding,
        second.cell(allergen).finding,
      )
    }

    prove every allergen: Allergen {
      first.cell(allergen).tweaks == second.cell(allergen).tweaks
    } by {
      orders.is_equally_free(a, b, id, [], [allergen])
      suggestions.ignores_other_labels(a, b, id, omissions_of(a, id), swappable_lines(a, id), [
        allergen,
      ])
    }
  }
}

proof fn findings_agree(
  a: Kitchen,
  b: Kitchen,
  id: Id,
  allergen: Allergen,
  first: Finding,
  second: Finding,
) {
  require have_same_recipes(a, b) and have_same_sources(a, b, id)
  require is_right(a, id, [], allergen, first) and is_right(b, id, [], allergen, second)
  claim first == second

  locality.have_same_routes(a, b, id, [])
}
