// An ingredient's label and supplier, and the dishes that it ends up in.
import ../matrix_edits
import ../new_supplier
import ../rules/allergens { Allergen }
import ../rules/kitchen { Id, Item }
import ../rules/exposures { exposures }
import ../store
import ../supplier_draft
import ./item_link { ItemLink }
import ./label_editor { LabelEditor }

pub view IngredientEditor(id: Id, ingredient: Item, current: Allergen?) {
  <section>
    <LabelEditor
      label={ingredient.label}
      current={current}
      on.mark={matrix_edits.mark_cells([id], value.0, value.1)}
    />
  </section>
  <ReachedDishes id={id} allergen={current}/>
  <section>
    <label>
      "Supplier"
      <input
        autocomplete="off"
        value={ingredient.supplier}
        on.change={new_supplier.enter(id, value)}
      />
    </label>
    <button class="link" on.click={supplier_draft.start_with(id)}>
      "Switching supplier? See which dishes change"
    </button>
  </section>
}

view ReachedDishes(id: Id, allergen: Allergen?) {
  live found = exposures(store.current, id).filter(exposure => exposure.swap is none)
  live direct = @found.filter(exposure => not exposure.is_trace)
  live traces = @found.filter(exposure => exposure.is_trace)

  <section>
    <h3>"Goes into {@direct.size.with_noun("dish", "dishes")}"</h3>
    <div class="chips" id="goes-into">
      for it in @direct key it.dish { <ItemLink id={it.dish} allergen={allergen}/> }
    </div>
    if not @traces.is_empty() {
      <h3>"And by shared equipment"</h3>
      <div class="chips" id="traces-in">
        for it in @traces key it.dish { <ItemLink id={it.dish} allergen={allergen}/> }
      </div>
    }
  </section>
}
