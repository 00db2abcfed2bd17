// What earlier versions saved still opens, and means what it did.
import json
import test_tabs { css, open_blank_tab }
import ./page { marks, store_kitchen }
import ./rules/sample { named }

with test_tabs

test "an old supplier change only loses a label at Keep the recipes, and only one for the sample" {
  set_time_limit(120s)
  keeps_recipes = each(true, false)
  var kitchen = copy store.sample_kitchen
  ids = [named(kitchen, "Beef"), kitchen.add(:ingredient, "Bacon")]
  typed = ids.map(
    id => json.fill(
      `[?, {"first_name": ?, "label": {"marks": [["milk", "absent"]]}}]`,
      id,
      kitchen.name_of(id),
    )
  )
  tab = open_blank_tab()
  store_kitchen(tab, kitchen)
  tab.store(:local, "supplier change", `{"supplier":"","typed":[` + typed.join(",") + `]}`)
  tab.visit("/")

  if keeps_recipes { tab.click("Keep the recipes") }
  tab.reload()
  tab.click("Supplier change")
  expect tab.texts(css(".new-label h4"))
    == if keeps_recipes { ["Bacon"] } else { ["Beef", "Bacon"] }
  for step in ["Save the change", "Matrix"] { tab.click(step) }
  expect marks(tab, "#ingredients", "Bacon") == "- U U U U U U U U"
}
