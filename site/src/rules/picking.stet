// What a name that's typed into a recipe could mean.
import text_search
import unicode
import ./kitchen { Id, Kind, Kitchen }

pub type Choice = existing(Id) | new(Kind, Text)

const most_matches = 30

// What's listed under the field, for the arrows or a click.
pub fn choices(kitchen: Kitchen, recipe: Id, typed: Str) -> List<Choice> {
  name = unicode.trim(typed)
  if name.is_empty() { return [] }

  // The very name comes first, accents and all, and then the shortest.
  named = all_named(kitchen, recipe, name)
  food = kitchen.all(:ingredient) + kitchen.all(:prep) + kitchen.all(:dish)
  var matches = food.filter(
    id => named.has(id) or (id != recipe and text_search.contains(kitchen.name_of(id), name))
  )
  matches.sort_by(id => (not named.has(id), kitchen.name_of(id).size))
  matches.truncate(most_matches)

  var found = matches.map(id => Choice.existing(id))
  for kind in [Kind.ingredient, :prep] {
    if kitchen.find(kind, name) is none { found.push(:new(kind, name)) }
  }

  found
}

// What Enter alone takes. It's none if there's no name, or if the cook has to choose.
pub fn sure_choice(kitchen: Kitchen, recipe: Id, typed: Str) -> Choice? {
  spec wanted = unicode.trim(typed)
  claim match result {
    some(:existing(found)) => every id: Id {
      could_mean(kitchen, recipe, wanted, id) == (id == found)
    }
    some(:new(kind, name)) => kind == :ingredient
      and name == wanted
      and every id: Id { not could_mean(kitchen, recipe, wanted, id) }
    none => wanted == "" or any a: Id {
      any b: Id {
        a != b and could_mean(kitchen, recipe, wanted, a) and could_mean(kitchen, recipe, wanted, b)
      }
    }
  }

  name = unicode.trim(typed)
  if name.is_empty() { return none }
  named = all_named(kitchen, recipe, name)
  if named.size > 1 {
    prove could_mean(kitchen, recipe, name, named[0])
      and could_mean(kitchen, recipe, name, named[1])
    return none
  }

  if named.first() is some(only) { :existing(only) } else { :new(:ingredient, name) }
}

fn all_named(kitchen: Kitchen, recipe: Id, name: Str) -> List<Id> {
  claim every id: Id { result.has(id) == could_mean(kitchen, recipe, name, id) }
  claim result.all_distinct(id => id)

  wanted = unicode.name_key(name)
  kitchen.items.keys().filter(id => {
    item = kitchen.items[id]
    id != recipe and item.kind != :equipment and unicode.name_key(item.name) == wanted
  })
}

// A recipe can't hold itself or equipment, so the dish Salmon can have the ingredient Salmon.
spec fn could_mean(kitchen: Kitchen, recipe: Id, name: Str, id: Id) -> Bool {
  id != recipe
    and kitchen.items.get(id) is some(item)
    and item.kind is :ingredient | :prep | :dish
    and unicode.name_key(item.name) == unicode.name_key(name)
}
