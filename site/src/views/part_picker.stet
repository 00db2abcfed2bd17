// Adds a line to a recipe, by finding something in the kitchen or naming something new.
import text_search
import unicode
import widgets/combobox
import ../rules/kitchen { Id, Kind, Kitchen }
import ../store
import ./pictures { KindIcon }

type Choice = existing(Id) | new(Kind, Text)

const most_matches = 30

fn choices(kitchen: Kitchen, recipe: Id, typed: Str) -> List<Choice> {
  name = unicode.trim(typed)
  if name.is_empty() { return [] }

  food = kitchen.all(:ingredient) + kitchen.all(:prep) + kitchen.all(:dish)
  var matches = food.filter(id => id != recipe and text_search.contains(kitchen.name_of(id), name))

  // Enter picks the first. That's the very name, accents and all, or else the shortest.
  wanted = unicode.name_key(name)
  matches.sort_by(id => (unicode.name_key(kitchen.name_of(id)) != wanted, kitchen.name_of(id).size))
  matches.truncate(most_matches)

  var found = matches.map(id => Choice.existing(id))
  for kind in [Kind.ingredient, :prep] {
    if kitchen.find(kind, name) is none { found.push(:new(kind, name)) }
  }

  found
}

pub view PartPicker(recipe: Id) {
  var typed = ""

  fn pick(choice: Choice) {
    was_added = store.change(kitchen => {
      part = match choice {
        :existing(id) => id
        :new(kind, name) => kitchen.add(kind, name)
      }

      kitchen.add_part(recipe, part)
    })

    if was_added { @typed = "" }
  }

  <combobox.Combobox
    id="new-part"
    aria-label="Add to the recipe"
    placeholder="Add an ingredient or another recipe"
    mode={:auto_highlight}
    text={@typed}
    options={choices(store.current, recipe, @typed)}
    on.input={@typed = value}
    on.pick={pick(value)}
  >
    view row(choice) {
      match choice {
        :existing(id) => if store.current.items.get(id) is some(item) {
          <KindIcon kind={item.kind}/>{item.name}" "<small>{item.kind.title}</small>
        }
        :new(kind, name) => "New {kind.title} “{name}”"
      }
    }
  </combobox.Combobox>
}
