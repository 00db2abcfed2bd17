// What a button in the matrix does with its mark.
import widgets/toasts
import ./rules/allergens { Allergen, Mark }
import ./rules/kitchen { Id }
import ./store

// Gives each of these ingredients the mark for each of these allergens, as one Undo.
pub fn mark_cells(ingredients: [Id], allergens: [Allergen], mark: Mark) {
  is_marked = store.change(
    kitchen => for id in ingredients {
      for allergen in allergens { kitchen.set_mark(id, allergen, mark) }
    }
  )

  count = ingredients.size * allergens.size
  if is_marked and count > 1 {
    toasts.show("Marked {count.with_commas()} cells as {mark.title.lower_ascii()}.", kind: :success)
  }
}
