import json
import random
import test_tabs { BrowserTab, css, open_tab }
import ./page { open_backup }
import ./rules/builders { cook, stock }
import ./rules/kitchen { Kind }

with test_tabs

type WayIn = backup | other_tab | reload

// Each recipe holds the next. The last holds an ingredient, or `looped_to` in its place.
fn chain_of_recipes(name: Str, kinds: [Kind], looped_to: Int?) -> Text {
  var kitchen = Kitchen()
  kitchen.name = name
  beef = stock(edit kitchen, "Beef", :absent)
  var ids = [beef] + List<Int>()
  for at, kind in kinds { ids.push(cook(edit kitchen, kind, "Recipe {at}", [ids[at]])) }
  json.encode(kitchen).replace("\"id\":{beef},", "\"id\":{ids[(looped_to else -1) + 1]},")
}

fn bring_in(tab: BrowserTab, way: WayIn, text: Str) {
  tab.store(:local, "kitchen", if way == :backup { none } else { text }, is_heard: way != :reload)
  if way == :reload { tab.reload() }
  if way == :backup { open_backup(tab, text) }
}

test "however a kitchen comes in, it's taken just when no recipe is inside itself" {
  set_time_limit(120s)
  (tab, way) = (open_tab("/"), each(WayIn.all))
  var dice = random.new(u64(Int(way)))
  for round in 0..8 {
    kinds = List.filled_by(1 + dice.below(4), _ => [Kind.dish, :prep][dice.below(2)])
    looped_to: Int? = if round % 2 == 0 { none } else { dice.below(kinds.size) }
    name = "Kitchen {round}"
    bring_in(tab, way, chain_of_recipes(name, kinds, looped_to))

    // A tab that's open goes on showing the last kitchen that it could read.
    fallback = if way == :other_tab { "Kitchen {round - 1}" } else { sample_kitchen.name }
    expect tab.texts(css("h1")) == [if looped_to is none { name } else { fallback }]
  }
}

test "whatever can't be read is offered as it was, and the warning says what's shown instead" {
  set_time_limit(120s)
  sound = chain_of_recipes("Ada's", [:prep, :dish], none)
  (damaged, next_step) = each(
    (sound.first_bytes(sound.size - 9), "Matrix"),
    (sound.replace("absent", "none"), "Start your own"),
    (sound.replace("\"id\":1,", "\"id\":9,"), "Add dish"),
  )
  tab = open_tab("/")
  tab.store(:local, "kitchen", sound)
  tab.click("Settings")
  expect not tab.is_visible("Download what couldn't be read")
  tab.click("Done")

  tab.store(:local, "kitchen", damaged)
  expect tab.has_text(css(".alert"), "so this is the last one that could")
  tab.reload()
  expect tab.has_text(css(".alert"), "so this is the sample")

  if next_step == "Add dish" { page.add_item(tab, "dish", "Soup") } else { tab.click(next_step) }
  tab.reload()
  for step in ["Settings", "Download what couldn't be read"] { tab.click(step) }
  expect tab.downloads().map(file => file.text()) == [damaged]
}
