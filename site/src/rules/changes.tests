import json
import random
import ./allergens { Mark }
import ./builders { cook, stock }
import ./drawn { all_kitchens, drawn_label }
import ./exports
import ./kitchen { Kitchen }
import ./matrix

fn menu_for(kitchen: Kitchen) -> Menu { menu.menu_of(kitchen, matrix.rows_of(kitchen, :dish)) }

// Most of these change the menu, but some don't.
fn alter(edit kitchen: Kitchen, edit rng: random.Rng) {
  ids = kitchen.items.keys()
  (id, other) = (ids[rng.below(ids.size)], ids[rng.below(ids.size)])
  match rng.below(13) {
    0 => kitchen.set_label(id, drawn_label(edit rng))
    1 => kitchen.rename(id, "Special {rng.below(2)}")
    2 => kitchen.remove(id)
    3 => _ = kitchen.add(:dish, "Special")
    4 => kitchen.add_part(id, other)
    5 => for part in copy kitchen.items[id].parts {
      kitchen.set_garnish(id, part.id, rng.below(2) == 0)
    }
    6 => kitchen.set_equipment(id, ids[0], rng.below(2) == 0)
    7 => kitchen.track([:milk, :fish, :soy] + if rng.below(2) == 0 { [:lupin] } else { [] })
    8 => kitchen.mark_as_sample([])
    9 => for part in copy kitchen.items[id].parts { kitchen.add_stand_in(id, part.id, other) }
    10 => for part in copy kitchen.items[id].parts {
      if part.stand_ins.first() is some(first) { kitchen.remove_stand_in(id, part.id, first) }
    }
    11 => kitchen.set_on_menu(id, rng.below(2) == 0)
    else => kitchen.name = "Chez {rng.below(2)}"
  }
}

test "an export is current exactly when it would come out the same again" (seed: u64) {
  var kitchen = each(all_kitchens(seed)), rng = random.new(seed)
  for _ in 0..8 {
    // The last export comes back from the browser's storage.
    before = json.decode<Menu>(json.encode(menu_for(kitchen)))
    alter(edit kitchen, edit rng) catch _ { continue }
    after = menu_for(kitchen)
    expect reads_the_same(before, after)
      == (exports.html_table(before, "").text() == exports.html_table(after, "").text())
  }
}

// Only a backup that was edited by hand can give two dishes one name.
fn two_soups(first: Mark, second: Mark) -> Menu {
  var kitchen = Kitchen()
  _ = cook(edit kitchen, :dish, "Soup", [stock(edit kitchen, "Leeks", first)])
  _ = cook(edit kitchen, :dish, "Soup 2", [stock(edit kitchen, "Stock", second)])
  menu_for(json.decode<Kitchen>(json.encode(kitchen).replace("Soup 2", "Soup")))
}

test "a dish isn't hidden by another of the same name" {
  before = two_soups(:contains, :absent)
  expect not reads_the_same(before, two_soups(:contains, :contains))
  expect reads_the_same(before, before)

  twins = two_soups(:absent, :absent)
  one_left = Menu { ..twins, dishes: twins.dishes[..1] }
  expect differences(twins, one_left).get("Soup") == Difference.removed
  expect differences(one_left, twins).get("Soup") == Difference.added
}
