// A change of supplier, and what it would do to the menu.
import text_search
import unicode
import ./allergens { Label }
import ./changes { Change, changes_to }
import ./exposures { Exposure, exposures }
import ./kitchen { Id, Kitchen, have_same_recipes }
import ./matrix
import ./menu
import ./routes { could_reach }

// The new label of each ingredient. A blank supplier means the same one, with a new product.
pub data Switch { supplier: Text = "", labels: Map<Id, Label> = Map() }

pub fn Switch.apply(self, edit kitchen: Kitchen) {
  claim succeeds == every id, _ in @labels { (old kitchen).is_a(id, :ingredient) }
  claim if succeeds { is_relabeled(old kitchen, kitchen, @labels) }

  for id, label in @labels {
    invariant have_same_recipes(old kitchen, kitchen)
    invariant every other, item in old kitchen.items {
      kitchen.items[other].label
        == if @labels.has(other) and not _rest.has(other) { @labels[other] } else { item.label }
    }

    kitchen.set_label(id, label)
    if not unicode.trim(@supplier).is_empty() { kitchen.set_supplier(id, @supplier) }
  }
}

// These ingredients have their new labels, and nothing else that the menu depends on has changed.
pub spec fn is_relabeled(before: Kitchen, after: Kitchen, labels: Map<Id, Label>) -> Bool {
  have_same_recipes(before, after)
    and every id, item in before.items { after.items[id].label == (labels.get(id) else item.label) }
}

// A dish that one of the ingredients reaches, if only through a stand-in. `changes` is empty if its
// marks and notes would stay the same.
pub data Affected { key dish: Id, exposures: Map<Id, Exposure>, changes: List<Change> }

// The dishes that are off the menu come last. In each group, those whose marks change come first.
pub fn affected_dishes(kitchen: Kitchen, switch: Switch) -> List<Affected> {
  claim succeeds == every id, _ in switch.labels { kitchen.is_a(id, :ingredient) }
  claim fails or every dish: Id {
    result.any(it => it.dish == dish) == is_reached(kitchen, switch.labels, dish)
  }

  claim fails or result.all_distinct(it => it.dish)
  claim fails or every it in result {
    it.changes
      == changes_to(as_listed(kitchen, it.dish), as_listed(switched(kitchen, switch), it.dish))
  }

  // A proof may rely on those calls, since they're made here.
  claim fails or switched(kitchen, switch) returns _
  claim fails or every it in result {
    as_listed(kitchen, it.dish) returns _
      and as_listed(switched(kitchen, switch), it.dish) returns _
  }

  after = switched(kitchen, switch)
  affected = exposures_by_dish(kitchen, switch.labels).map((dish, found) => Affected {
    dish,
    exposures: found,
    changes: changes_to(as_listed(kitchen, dish), as_listed(after, dish)),
  })

  affected.sorted_by(
    it => (
      kitchen.is_off_menu(it.dish),
      it.changes.is_empty(),
      text_search.fold(kitchen.name_of(it.dish)),
    )
  )
}

pub fn switched(kitchen: Kitchen, switch: Switch) -> Kitchen {
  claim if succeeds { is_relabeled(kitchen, result, switch.labels) }

  var after = copy kitchen
  switch.apply(edit after)
  after
}

fn exposures_by_dish(kitchen: Kitchen, labels: Map<Id, Label>) -> Map<Id, Map<Id, Exposure>> {
  claim every dish: Id { result.has(dish) == is_reached(kitchen, labels, dish) }

  var by_dish = Map<Id, Map<Id, Exposure>>()
  for ingredient, _ in labels {
    invariant every dish: Id {
      by_dish.has(dish)
        == (kitchen.is_a(dish, :dish)
          and any done, _ in labels { not _rest.has(done) and could_reach(kitchen, done, dish) })
    }

    found = exposures(kitchen, ingredient)
    spec before = by_dish
    for at, exposure in found {
      invariant every dish: Id {
        by_dish.has(dish) == (before.has(dish) or found[..at].any(it => it.dish == dish))
      }

      by_dish.get_or_insert(exposure.dish, Map())[ingredient] = exposure
    }
  }

  by_dish
}

pub spec fn is_reached(kitchen: Kitchen, labels: Map<Id, Label>, dish: Id) -> Bool {
  kitchen.is_a(dish, :dish)
    and any ingredient, _ in labels { could_reach(kitchen, ingredient, dish) }
}

pub fn as_listed(kitchen: Kitchen, dish: Id) -> menu.Dish {
  menu.dish_of(kitchen, matrix.row_for(kitchen, dish))
}

pub data Supplier { key name: Text, ingredients: List<Id> }

// Names that differ only by case are one supplier. Ingredients that have none come last.
pub fn suppliers_of(kitchen: Kitchen) -> List<Supplier> {
  var found = Map<Text, Supplier>()
  for id in kitchen.all(:ingredient) {
    name = kitchen.items[id].supplier
    found.get_or_insert(unicode.name_key(name), Supplier { name, ingredients: [] }).ingredients
      .push(id)
  }

  found.values().sorted_by(it => (it.name.is_empty(), text_search.fold(it.name)))
}
