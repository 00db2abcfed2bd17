import ../rules/allergens { Allergen, Label, Mark, gluten_hint }
import ../store
import ./marks { Symbol }
import ./pictures { AllergenIcon }

// A row of four buttons for each tracked allergen. `on.mark` has the allergens to give a mark to.
pub view LabelEditor(label: Label, current: Allergen? = none, on.mark: (List<Allergen>, Mark)) {
  live unknown = store.current.tracked.filter(allergen => label.mark(allergen) == :unknown)

  <div class="label-editor">
    <div class="headings" aria-hidden="true">
      <span></span>
      for mark in Mark.all { <span>{mark.title}</span> }
    </div>
    for allergen in store.current.tracked {
      <div role="group" aria-label={allergen.title} class.current={current == allergen}>
        <span><AllergenIcon allergen={allergen}/>{allergen.title}</span>
        for mark in Mark.all {
          <button
            type="button"
            class="plain {mark.name}"
            aria-label="{allergen.title}: {mark.title}"
            aria-pressed={label.mark(allergen) == mark}
            on.click={on.mark(([allergen], mark))}
          >
            <Symbol mark={mark}/>
          </button>
        }
      </div>
      if allergen == :gluten { <small>{gluten_hint}</small> }
    }
  </div>
  if not @unknown.is_empty() {
    <button type="button" class="small" on.click={on.mark((@unknown, :absent))}>
      "I've read the label: the rest are absent"
    </button>
  }
}
