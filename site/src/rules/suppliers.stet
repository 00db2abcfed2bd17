// A change of supplier, and what it would do to the menu.
import text_search
import unicode
import ./allergens { Label }
import ./changes { Change, changes_to }
import ./exposures { Exposure, exposures }
import ./kitchen { Id, Kitchen }
import ./matrix
import ./menu

// The new label of each ingredient. A blank supplier means the same one, with a new product.
pub data Switch { supplier: Text = "", labels: Map<Id, Label> = Map() }

pub fn Switch.apply(self, edit kitchen: Kitchen) {
  for id, label in @labels {
    kitchen.set_label(id, label)
    if not unicode.trim(@supplier).is_empty() { kitchen.set_supplier(id, @supplier) }
  }
}

// A dish that one of the ingredients reaches. `changes` is empty if its marks would stay the same.
pub data Affected { key dish: Id, exposures: Map<Id, Exposure>, changes: List<Change> }

// The dishes whose marks change come first.
pub fn affected_dishes(kitchen: Kitchen, switch: Switch) -> List<Affected> {
  var after = copy kitchen
  switch.apply(edit after)

  var by_dish = Map<Id, Map<Id, Exposure>>()
  for ingredient, _ in switch.labels {
    for exposure in exposures(kitchen, ingredient) {
      by_dish.get_or_insert(exposure.dish, Map())[ingredient] = exposure
    }
  }

  affected = by_dish.map((dish, found) => Affected {
    dish,
    exposures: found,
    changes: changes_to(as_listed(kitchen, dish), as_listed(after, dish)),
  })

  affected.sorted_by(it => (it.changes.is_empty(), text_search.fold(kitchen.name_of(it.dish))))
}

fn as_listed(kitchen: Kitchen, dish: Id) -> menu.Dish {
  menu.dish_of(kitchen, matrix.row_for(kitchen, dish))
}

pub data Supplier { key name: Text, ingredients: List<Id> }

// Names that differ only by case are one supplier. Ingredients that have none come last.
pub fn suppliers_of(kitchen: Kitchen) -> List<Supplier> {
  var found = Map<Text, Supplier>()
  for id in kitchen.all(:ingredient) {
    name = kitchen.items[id].supplier
    found.get_or_insert(unicode.name_key(name), Supplier { name, ingredients: [] }).ingredients
      .push(id)
  }

  found.values().sorted_by(it => (it.name.is_empty(), text_search.fold(it.name)))
}
