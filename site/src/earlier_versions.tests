// What earlier versions saved still opens, and means what it did.
import json
import test_tabs { BrowserTab, css, open_tab }
import ./page { add_item, marks, notices, open_with, rename_restaurant, store_kitchen }
import ./rules/builders { diner, toast_kitchen }
import ./store { sample_kitchen }

with test_tabs

// What a version that lacked these fields would have saved.
fn without(fields: [Str], todays: Str) -> Text {
  var text = Text(todays)
  for field in fields {
    expect text.contains(field)
    for value in ["true", "false", "[]", `"own"`, `"sample"`] {
      text = text.replace(",\"{field}\":{value}", "")
    }

    expect not text.contains(field)
  }

  text
}

fn store_without(tab: BrowserTab, key: Str, fields: [Str]) {
  tab.store(:local, key, without(fields, tab.stored(:local, key) else ""))
}

const origin_fields: List<Str> = ["origin", "is_from_sample"]
const csv_is_current = "The CSV from Mar 1, 2027 is current."

test "a kitchen from an earlier version is the sample by its name, and stays what it was" {
  (name, is_sample) = each(("The Copper Pot", true), ("Ada's", false))
  var kitchen = copy sample_kitchen
  kitchen.name = name
  tab = open_tab("/")
  tab.store(:local, "kitchen", without(origin_fields, json.encode(kitchen)))
  expect tab.has_text(css(".bar"), "made-up labels") == is_sample

  rename_restaurant(tab, if is_sample { "Ada's" } else { "The Copper Pot" })
  tab.reload()
  expect tab.has_text(css(".bar"), "made-up labels") == is_sample
}

fn made_up_in(todays: Str) -> List<Text> {
  found = store.read_kitchen(without(origin_fields, todays)) else panic("it can be read")
  expect found.origin == :sample
  found.items.values().filter(item => item.is_from_sample).map(item => item.name)
}

test "in an earlier version's kitchen, the sample's ingredients are told from the cook's" {
  expect store.read_kitchen(without(origin_fields, json.encode(sample_kitchen))) == sample_kitchen

  // The first versions didn't keep an ingredient's first name.
  var grown = copy sample_kitchen
  _ = grown.add(:ingredient, "Salt")
  made_up = made_up_in(json.encode(grown).replace("Anchovies", "Sardines"))
  expect made_up.size == 30 and made_up.has("Sardines") and not made_up.has("Salt")

  var namesake = toast_kitchen()
  namesake.name = "The Copper Pot"
  for n in 0..each(0, 60) { _ = namesake.add(:ingredient, "Spice {n}") }
  expect made_up_in(json.encode(namesake)).is_empty()
}

fn diner_with_no_stand_ins() -> Kitchen {
  var d = diner()
  for id in [d.almond_bun, d.lettuce] { d.kitchen.remove_stand_in(d.burger, d.bun, id) }
  d.kitchen
}

test "a file from before there were stand-ins opens with none" {
  kitchen = diner_with_no_stand_ins()
  expect store.read_kitchen(without(["stand_ins"], json.encode(kitchen))) == kitchen
}

test "a kitchen and a copy from before there were stand-ins open as they were" {
  tab = open_with(diner_with_no_stand_ins())
  for step in ["Online menu", "CSV"] { tab.click(step) }
  store_without(tab, "kitchen", ["stand_ins"])
  store_without(tab, "last CSV", ["swaps"])

  tab.reload()
  tab.click("Online menu")
  expect marks(tab, "#menu", "Burger") == "C* - C"
  expect tab.texts(css("#menu small")) == ["* To avoid milk, leave off Cheddar."]
  expect notices(tab) == [csv_is_current]
}

test "an earlier version's kitchen opens with every dish on, and its copy stays current" {
  tab = open_tab("/")
  for step in ["Online menu", "CSV"] { tab.click(step) }
  earlier = without(["is_off_menu"], json.encode(sample_kitchen))
  expect store.read_kitchen(earlier) == sample_kitchen
  tab.store(:local, "kitchen", earlier)
  tab.reload()
  tab.click("Online menu")
  expect notices(tab) == [csv_is_current] and tab.count(css("#menu [data-name]")) == 10
}

// This one is written out, so that it doesn't follow a change in how today's records are saved.
test "an export from before copies were told apart is the site's table" {
  var kitchen = toast_kitchen()
  tab = open_with(kitchen)
  finding = `{"is_in":false,"may_be_in":false,"has_unknown":false}`
  entries =
    ["milk", "sesame"].map(it => `{"allergen":"` + it + `","finding":` + finding + `,"without":""}`)
  dish = `{"id":2,"name":"Toast","entries":[` + entries.join(",") + "]\}"
  menu = `{"restaurant":"","allergens":["milk","sesame"],"dishes":[` + dish + "]\}"
  tab.store(:local, "last export", `{"date":"Jan 4, 2027","menu":` + menu + "\}")
  tab.click("Online menu")
  expect notices(tab) == ["The site's table from Jan 4, 2027 is current."]

  kitchen.set_mark(kitchen.all(:ingredient)[0], :milk, :contains)
  store_kitchen(tab, kitchen)
  expect notices(tab) == ["The site's table from Jan 4, 2027 is out of date"]
}

test "a copy of the sample from before it had a warning is out of date" {
  tab = open_tab("/")
  for step in ["Online menu", "Web page"] { tab.click(step) }
  expect tab.count(css(".stale")) == 0
  store_without(tab, "last export", ["is_sample"])
  expect tab.texts(css(".stale p")) == ["It lacks the sample's warning."]
}

test "an earlier version's label for one of the sample's ingredients goes with the warning" {
  set_time_limit(120s)
  tab = open_tab("/")
  for step in ["Supplier change", "Beef", "Copy the old label", "Matrix"] { tab.click(step) }
  store_without(tab, "supplier change", ["is_made_up"])

  // This label is the cook's own, so it stays.
  for step in ["Supplier change", "Rice"] { tab.click(step) }
  tab.click(css("[aria-label='New label for Rice'] [aria-label='Milk: Absent']"))
  for step in ["Matrix", "Keep the recipes", "Supplier change", "Save the change", "Matrix"] {
    tab.click(step)
  }

  expect marks(tab, "#ingredients", "Beef") == "U U U U U U U U U"
  tab.type("Find an ingredient", "Rice")
  expect marks(tab, "#ingredients", "Rice") == "- U U U U U U U U"
}

test "an old supplier change only loses a label at Keep the recipes, and only one for the sample" {
  set_time_limit(120s)
  keeps_recipes = each(true, false)
  tab = open_tab("/")
  add_item(tab, "ingredient", "Bacon")
  for step in ["Supplier change", "Bacon", "Milk: Absent", "Beef"] { tab.click(step) }
  draft = without(["is_made_up"], tab.stored(:local, "supplier change") else "")
  tab.store(:local, "supplier change", draft, is_heard: false)
  tab.reload()

  if keeps_recipes { tab.click("Keep the recipes") }
  tab.reload()
  tab.click("Supplier change")
  kept = if keeps_recipes { "Bacon" } else { "Bacon, Beef" }
  expect tab.texts(css(".new-label h4")).join(", ") == kept
  for step in ["Save the change", "Matrix"] { tab.click(step) }
  expect marks(tab, "#ingredients", "Bacon") == "- U U U U U U U U"
}
