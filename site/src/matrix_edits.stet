// Saves the renames and marks that are made in the matrix, in the order that the cook made them.
//
// One press of the mouse or a finger can both end an edit and do something else. Saving the edit
// can re-sort a grid or push the panel down, so it mustn't happen under the pointer. A press goes
// like this:
//
// 1. The button goes down, and `watch_presses` notes that.
// 2. The browser moves the focus, which ends any edit in the Name field or in a cell. That edit
//    comes to `save_typed`, which holds it. If the press is on a cell, the grid's cursor goes
//    there.
// 3. The button comes up, by when the browser has settled what was clicked, and `release` saves the
//    edit as one Undo. If that moves the selected rows, views/selecting_grid.stet follows them.
// 4. The click is heard. On a cell, the grid selects what's at its cursor, if it hasn't yet. On a
//    button that marks, it comes to `mark_cells`, which is a second Undo.
//
// The buttons above the lower grid have to read their block before a rename can move it. So they
// leave the focus alone in step 2, and in step 4 they call `end_typing` just before `mark_cells`.
// With keys alone there's no press, and an edit is saved as it ends.
import browser
import widgets/toasts
import ./rules/allergens { Allergen, Mark }
import ./rules/kitchen { Id }
import ./store

pub data MarkedCell { ingredient: Id, allergen: Allergen, mark: Mark }

pub type Edit = rename(Id, Text) | marks(List<MarkedCell>)

var is_pressed = false
var held = List<Edit>()

// A tap sends a mousedown and a mouseup too, and the focus moves between them.
task watch_presses {
  window.on_mousedown(_ => @is_pressed = true, capture: true)
  window.on_mouseup(_ => release(), capture: true)

  // A press has no mouseup if it ends on a disabled button, or a menu or a drag takes it over.
  loop {
    await Window.wait_for(["pointerup", "pointercancel", "contextmenu", "blur"])
    release()
  }
}

pub fn save_typed(take typed: Edit) {
  if @is_pressed { @held.push(typed) } else { save(typed) }
}

// What an item's Name field goes on showing until its rename is saved.
pub fn held_name(id: Id) -> Text? {
  for typed in @held {
    if typed is :rename(renamed, name) and renamed == id { return name }
  }

  none
}

fn release() {
  @is_pressed = false
  for typed in replace(edit @held, []) { save(typed) }
}

// Gives a grid the focus, and returns once the field that had it has saved its edit.
pub fn end_typing(grid_id: Str) {
  // Window.focus would move it too late. The field's handler can't run until this one waits.
  document.element("#{grid_id}").focus(prevent_scroll: true)
  await next_draw()
}

// Gives each of these ingredients the mark for each of these allergens.
pub fn mark_cells(ingredients: [Id], allergens: [Allergen], mark: Mark) {
  var cells = List<MarkedCell>()
  for ingredient in ingredients {
    for allergen in allergens { cells.push(MarkedCell { ingredient, allergen, mark }) }
  }

  count = cells.size
  if save(:marks(cells)) and count > 1 {
    toasts.show("Marked {count.with_commas()} cells as {mark.title.lower_ascii()}.", kind: :success)
  }
}

// Returns false if the edit was refused.
fn save(change: Edit) -> ignorable Bool {
  store.change(kitchen => match change {
    :rename(id, name) => kitchen.rename(id, name)
    :marks(cells) => for it in cells { kitchen.set_mark(it.ingredient, it.allergen, it.mark) }
  })
}
