// Adds a line to a recipe, or a stand-in to a line, by finding something in the kitchen or naming
// something new.
import widgets/combobox
import ../rules/kitchen { Id, Kitchen }
import ../rules/picking { Choice, choices, sure_choice }
import ../store
import ./pictures { KindIcon }

// With a `line`, it adds a stand-in for that.
pub view PartPicker(recipe: Id, line: Id? = none, ...input) {
  var typed = ""
  live offered = choices(store.current, recipe, @typed)
  live list = combobox.choices(@offered, mode: :suggest, on.pick: add(_ => value))

  // It chooses in the newest kitchen, where another tab may just have renamed something.
  fn add(choose: fn(Kitchen) -> Choice?) {
    var was_added = false
    store.change(kitchen => {
      part = match choose(kitchen) {
        some(:existing(id)) => id
        some(:new(kind, name)) => kitchen.add(kind, name)
        none => return
      }

      match line {
        some(replaced) => kitchen.add_stand_in(recipe, replaced, part)
        none => kitchen.add_part(recipe, part)
      }

      was_added = true
    })

    if was_added { @typed = "" }
  }

  // No option is active until an arrow is pressed. A Combobox would then close its list at Enter,
  // just when the cook may have to choose from it.
  fn press(key: KeyEvent) {
    if key.key != "Enter" or (@list.is_showing and @list.active is not none) {
      _ = @list.press(key)
      return
    }

    name = copy @typed
    add(kitchen => sure_choice(kitchen, recipe, name))
    if @typed.is_empty() { @list.close() } else { @list.open() }
  }

  <input
    ...
    role="combobox"
    autocomplete="off"
    aria-autocomplete="list"
    aria-expanded={@list.is_showing}
    aria-controls={@list.id}
    aria-activedescendant={@list.active_id}
    value={edit @typed}
    on.input={@list.start_over()}
    on.click={@list.open()}
    on.keydown={press(event)}
    on.blur={@list.close()}
  />
  <combobox.Listbox list={@list}>
    view heading(_, at) {
      if at == 0 and sure_choice(store.current, recipe, @typed) is none {
        <small class="hint">"Several things have that name. Choose one."</small>
      }
    }
    view row(choice) {
      match choice {
        :existing(id) => if store.current.items.get(id) is some(item) {
          <KindIcon kind={item.kind}/>{item.name}" "<small>{item.kind.title}</small>
        }
        :new(kind, name) => "New {kind.title} “{name}”"
      }
    }
  </combobox.Listbox>
}
