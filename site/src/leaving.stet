// Edits that end when their field is left. A press leaves a field as the button goes down, and an
// edit can re-sort a grid or push the panel down. So it waits until the button is up, by when the
// browser has settled what was clicked, and is saved just before that click is heard.
import browser
import ./rules/allergens { Allergen, Mark }
import ./rules/kitchen { Id }
import ./store

pub data Entry { ingredient: Id, allergen: Allergen, mark: Mark }

pub type Edit = rename(Id, Text) | marks(List<Entry>)

var is_pressed = false
var waiting = List<Edit>()

pub fn save(take change: Edit) {
  if @is_pressed {
    @waiting.push(change)
    return
  }

  store.change(kitchen => match change {
    :rename(id, name) => kitchen.rename(id, name)
    :marks(entries) => for it in entries { kitchen.set_mark(it.ingredient, it.allergen, it.mark) }
  })
}

// What an item's Name field goes on showing until its rename is saved.
pub fn waiting_name(id: Id) -> Text? {
  for change in @waiting {
    if change is :rename(renamed, name) and renamed == id { return name }
  }

  none
}

fn release() {
  @is_pressed = false
  for change in replace(edit @waiting, []) { save(change) }
}

// A tap sends a mousedown and a mouseup too, and the focus moves between them.
task watch_presses {
  window.on_mousedown(_ => @is_pressed = true, capture: true)
  window.on_mouseup(_ => release(), capture: true)

  // A press has no mouseup if it ends on a disabled button, or a menu or a drag takes it over.
  loop {
    await Window.wait_for(["pointerup", "pointercancel", "contextmenu", "blur"])
    release()
  }
}
