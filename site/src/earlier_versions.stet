// All the code that's only here for what earlier versions saved.
//
// Most of that needs none. The site's table kept the key of the one record that all exports shared,
// and each field that was added later has a default: an item's `renamed_from` and `is_off_menu`, a
// line's `stand_ins`, a menu's `is_sample` and its advice's `swaps`. No default can say which
// labels are the sample's, so that's worked out here, as a kitchen or a supplier change is opened.
import ./rules/kitchen { Kitchen }
import ./store
import ./supplier_draft

// A kitchen's name is all that an earlier version went by.
pub fn with_origin(take found: Kitchen, sample: Kitchen) -> Kitchen {
  if found.origin != :unrecorded { return found }

  if found.name == sample.name {
    found.mark_as_sample(if has_grown_from(found, sample) { sample.all(:ingredient) } else { [] })
  } else {
    found.mark_as_own()
  }

  found
}

// Whatever has been renamed or deleted, a kitchen that grew from the sample has used up its ids,
// and for the same kinds of thing. In one that only shares its name, every label is the cook's.
fn has_grown_from(found: Kitchen, sample: Kitchen) -> Bool {
  found.next_id >= sample.next_id
    and found.items.all((id, item) => id >= sample.next_id or sample.is_a(id, item.kind))
}

// A supplier change didn't say which labels were copied, so any for one of the sample's ingredients
// may have been.
live doubtful_labels = supplier_draft.unflagged.filter(
  id => supplier_draft.labels.has(id) and store.current.items[id].is_from_sample
)

// This saves the answer at once, since after Keep the recipes the kitchen no longer has it.
task flag_doubtful_labels {
  restart on @doubtful_labels

  ids = copy @doubtful_labels
  if ids.is_empty() { return }
  supplier_draft.change(draft => {
    for id, edit typed in draft.typed {
      if typed.is_made_up is none and ids.has(id) { typed.is_made_up = true }
    }
  })
}
