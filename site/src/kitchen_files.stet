// Replaces the whole kitchen, makes the sample the cook's own, or keeps a copy of it in a file.
import browser
import json
import widgets/dialog
import widgets/toasts
import ./rules/kitchen { Kitchen }
import ./screens
import ./selection
import ./store
import ./supplier_draft

pub fn download_backup() {
  Files.download(File([json.encode(store.current)], "kitchen-allergens.json"))
}

pub fn download_unread(text: Str) { Files.download(File([text], "kitchen-unread.json")) }

pub action open_backup(file: File) {
  skip if running

  text = await Files.read_text(file) else ""
  if store.read_kitchen(text) is some(opened) {
    await replace_with(opened, "Open this backup?")
  } else {
    toasts.show("That file isn't a backup from this page, so nothing was changed.", kind: :error)
  }
}

pub action start_empty() {
  skip if running

  await replace_with(Kitchen(), "Start an empty kitchen?")
}

pub action load_sample() {
  skip if running

  await replace_with(store.sample_kitchen, "Load the sample restaurant?")
}

pub fn keep_recipes() {
  store.change(kitchen => kitchen.keep_recipes())
  toasts.show("The sample's ingredients are unknown until you've read their labels.")
}

fn replace_with(take next: Kitchen, question: Str) {
  has_work = store.current != store.sample_kitchen and not store.current.items.is_empty()
  var detail =
    "It replaces the kitchen that's here. Undo brings that back until you leave this page."
  if not supplier_draft.labels.is_empty() {
    detail += " The supplier change that you haven't saved will be lost."
  }

  if has_work
      and not await dialog.confirm(question, detail, accept: "Replace", is_destructive: true) {
    return
  }

  store.change(kitchen => kitchen = copy next)

  // The same ids stand for other things now.
  selection.clear()
  supplier_draft.discard()
  selection.show_kind(:dish)
  screens.show(:matrix)
}
