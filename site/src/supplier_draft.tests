import random
import test_tabs { BrowserTab, css, open_tab }
import ./page { add_item, click_cell, saved, store_kitchen }
import ./rules/sample

with test_tabs

// What can happen between typing a label and saving it. None takes an ingredient out of stock.
type Detour = rename | rename_elsewhere | add | undo | redo | reload

fn go_on(tab: BrowserTab, detour: Detour, id: Id, new_name: Str) {
  var kitchen = saved(tab)
  tab.click("Matrix")
  match detour {
    :rename => {
      tab.type("Find an ingredient", kitchen.name_of(id))
      click_cell(tab, "#ingredients", kitchen.name_of(id), "Ingredient")
      tab.type(css("#item-name"), new_name)
      tab.press("enter")
    }
    :rename_elsewhere => {
      kitchen.rename(id, new_name)
      store_kitchen(tab, kitchen)
    }
    :add => add_item(tab, "ingredient", new_name)
    :undo => if tab.is_enabled("Undo") { tab.click("Undo") }
    :redo => if tab.is_enabled("Redo") { tab.click("Redo") }
    :reload => tab.reload()
  }

  tab.click("Supplier change")
}

test "saving gives each ingredient the label that was typed for it, whatever came between" {
  set_time_limit(120s)
  var dice = random.new(each(0..3)), typed = Map<Id, Label>(), detours = List<Detour>()
  detours.extend(Detour.all)
  detours += [:rename, :undo]
  dice.shuffle(edit detours)
  ids = ["Cod", "Flour", "Sugar"].map(name => sample.named(store.sample_kitchen, name))

  tab = open_tab("/")
  tab.click("Supplier change")
  for at, detour in detours {
    id = ids[dice.below(ids.size)]
    (name, mark) = (saved(tab).name_of(id), Mark.all[dice.below(Mark.all.size)])
    allergen = store.sample_kitchen.tracked[at]
    if not typed.has(id) { tab.click(name) }
    tab.click(
      css("[aria-label='New label for {name}'] [aria-label='{allergen.title}: {mark.title}']")
    )
    typed.get_or_insert(id, Label {}).set(allergen, mark)
    go_on(tab, detour, id, "Product {at}")
  }

  var expected = saved(tab)
  for id, label in typed { expected.set_label(id, label) }
  tab.click("Save the change")
  expect saved(tab) == expected
}
