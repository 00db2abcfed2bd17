// Undo and Redo, as the keys and the buttons ask for them.
import widgets/toasts
import ./rules/steps
import ./store
import ./supplier_draft

pub table Direction | done: Str {
  undo              | "Undone."
  redo              | "Redone."
}

pub fn go(direction: Direction) {
  // The cook would be after a slip in the draft, and would lose some earlier change instead.
  if supplier_draft.is_showing() {
    toasts.show(
      "Undo and Redo don't cover a supplier change that isn't saved. Save or discard it first.",
      kind: :warning,
    )
    return
  }

  before = copy store.current
  has_moved = match direction {
    :undo => store.step_back()
    :redo => store.step_forward()
  }

  if has_moved {
    toasts.show("{direction.done} {steps.describe(before, store.current)}")
  }
}
