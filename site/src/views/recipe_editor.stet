// What goes into a dish or a prep, and where it's cooked.
import icons { Icon }
import ../rules/kitchen { Id, Item, Part }
import ../store
import ./item_link { ItemLink }
import ./part_picker { PartPicker }

pub view RecipeEditor(id: Id, recipe: Item) {
  <section>
    <h3>"Made with"</h3>
    if recipe.parts.is_empty() {
      <p class="muted">"Nothing yet, so nothing can be marked absent."</p>
    }
    <ul class="parts" id="parts" tabindex="-1">
      for part in recipe.parts key part.id { <PartLine recipe={id} part={part}/> }
    </ul>
    <PartPicker recipe={id}/>
    if recipe.kind == :dish {
      <small>"Check Garnish for anything that you can leave off an order."</small>
    }
  </section>
  <EquipmentChoices id={id} recipe={recipe}/>
}

view PartLine(recipe: Id, part: Part) {
  name = store.current.name_of(part.id)

  <li>
    <span><ItemLink id={part.id}/></span>
    if store.current.is_a(recipe, :dish) {
      <label>
        <input
          type="checkbox"
          aria-label="Garnish: {name}"
          checked={part.is_garnish}
          on.change={store.change(it => it.set_garnish(recipe, part.id, checked))}
        />
        "Garnish"
      </label>
    }
    <button
      class="ghost icon small"
      aria-label="Take out {name}"
      on.click={store.change(it => it.remove_part(recipe, part.id))}
    >
      <Icon name={icons.x}/>
    </button>
  </li>
}

view EquipmentChoices(id: Id, recipe: Item) {
  live choices = store.current.all(:equipment)

  <section>
    <h3>"Shared equipment"</h3>
    if @choices.is_empty() {
      <p class="muted">"There's none yet. Add a fryer or a griddle under Shared equipment."</p>
    }
    <div class="row">
      for equipment in @choices {
        <label>
          <input
            type="checkbox"
            checked={recipe.equipment.has(equipment)}
            on.change={store.change(it => it.set_equipment(id, equipment, checked))}
          />
          {store.current.name_of(equipment)}
        </label>
      }
    </div>
    if not recipe.equipment.is_empty() and recipe.parts.any(part => part.is_garnish) {
      <small id="garnish-hint">
        "This dish's garnishes count as touching its equipment. If they go on afterward, make the cooked part a prep."
      </small>
    }
  </section>
}
