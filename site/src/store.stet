// The kitchen as it's saved in this browser, its history, and the matrix that follows from it.
import storage
import extra/undo
import widgets/toasts
import ./earlier_versions
import ./rules/kitchen { Kitchen, Refusal }
import ./rules/matrix
import ./rules/menu
import ./rules/sample

const key = "kitchen"

pub const sample_kitchen: Kitchen = sample.sample_kitchen()

var history = undo.History<Kitchen>.new(max_steps: 200)

// Undoing past another tab's change would erase it, so such a change ends this tab's history.
live saved = storage.slot(
  key,
  sample_kitchen,
  from_text: read_kitchen,
  shows_notice: false,
  on.outside_change: @history.clear(),
)

pub live current = @saved.value
pub live dishes = matrix.rows_of(@current, :dish)
pub live online_menu = menu.menu_of(@current, @dishes)
pub live is_first_visit = @saved.found is none
pub live is_sample = @current.origin == :sample
pub live is_unreadable = @saved.is_unreadable
pub live is_unsaved = @saved.has_failed
pub live can_undo = @history.can_undo()
pub live can_redo = @history.can_redo()

pub fn read_kitchen(text: Str) -> Kitchen? {
  earlier_versions.with_origin(try kitchen.from_saved(text), sample_kitchen)
}

// Makes one step that can be undone. If any part is refused, nothing changes and a toast says why.
pub fn change(make_change: fn(edit Kitchen) fails Refusal) -> ignorable Bool {
  var next = newest()
  @history.change(edit next, make_change) catch refusal {
    toasts.show(kitchen.explain(refusal), kind: :warning)
    return false
  }

  if next != @current { @saved.set(next) }
  true
}

// These return false if there's no such step.
pub fn step_back() -> Bool {
  var next = newest()
  if not @history.undo(edit next) { return false }
  @saved.set(next)
  true
}

pub fn step_forward() -> Bool {
  var next = newest()
  if not @history.redo(edit next) { return false }
  @saved.set(next)
  true
}

// The saved text that couldn't be read. The slot moves it aside before it saves over it.
pub fn unread_text() -> Text? {
  Storage.get(:local, if @is_unreadable { key } else { "{key}.unread" })
}

fn newest() -> Kitchen {
  @saved.read_again()
  @current
}
