// Tries out new labels for some ingredients, beside the dishes that they'd affect.
import ../rules/allergens { Label }
import ../rules/kitchen { Id }
import ../rules/suppliers { Supplier }
import ../store
import ../supplier_draft
import ./affected_dishes { AffectedDishes }
import ./label_editor { LabelEditor }

pub view SupplierScreen() {
  live known = suppliers.suppliers_of(store.current)

  <div class="screen">
    <header>
      <hgroup>
        <h2>"Supplier change"</h2>
        <p>"See what a new product would do to the menu, before you save it."</p>
      </hgroup>
    </header>
    <div class="steps">
      <section class="sheet">
        <h3>"What's changing?"</h3>
        if @known.is_empty() { <p class="muted">"There are no ingredients yet."</p> }
        for supplier in @known { <SupplierChoices supplier={supplier}/> }
      </section>
      <section class="sheet"><h3>"The new label"</h3><NewLabels/></section>
      <section class="sheet"><AffectedDishes/></section>
    </div>
  </div>
}

view SupplierChoices(supplier: Supplier) {
  chosen = supplier_draft.labels

  <div class="supplier">
    <label>
      <input
        type="checkbox"
        checked={supplier.ingredients.all(id => chosen.has(id))}
        on.change={supplier_draft.set_chosen(supplier.ingredients, checked)}
      />
      <b>
        if supplier.name.is_empty() { "No supplier named" } else { {supplier.name} }
      </b>
    </label>
    <div class="chips">
      for id in supplier.ingredients {
        <button
          class="toggle"
          aria-pressed={chosen.has(id)}
          on.click={supplier_draft.set_chosen([id], not chosen.has(id))}
        >
          {store.current.name_of(id)}
        </button>
      }
    </div>
  </div>
}

view NewLabels() {
  if supplier_draft.labels.is_empty() {
    <p class="muted">"Choose an ingredient, or all that you get from one supplier."</p>
    return
  }

  <label>
    "New supplier"
    <input
      autocomplete="off"
      placeholder="Leave blank if it's the same one"
      value={supplier_draft.supplier}
      on.input={supplier_draft.set_supplier(value)}
    />
  </label>
  for id, label in supplier_draft.labels { <NewLabel id={id} label={label}/> }
  <footer>
    <button on.click={supplier_draft.discard()}>"Discard"</button>
    <button class="primary" on.click={supplier_draft.save()}>"Save the change"</button>
  </footer>
}

view NewLabel(id: Id, label: Label) {
  <div class="new-label" role="group" aria-label="New label for {store.current.name_of(id)}">
    <header>
      <h4>{store.current.name_of(id)}</h4>
      <button class="link" on.click={supplier_draft.keep_old_label(id)}>
        "Copy the old label"
      </button>
    </header>
    <LabelEditor label={label} on.mark={supplier_draft.set_marks(id, value.0, value.1)}/>
  </div>
}
