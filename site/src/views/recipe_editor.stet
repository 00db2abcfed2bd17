// What goes into a dish or a prep, and where it's cooked.
import icons { Icon }
import ../rules/kitchen { Id, Item, Part }
import ../rules/stand_ins { swaps_of }
import ../store
import ./item_link { ItemLink }
import ./part_picker { PartPicker }

pub view RecipeEditor(id: Id, recipe: Item) {
  if recipe.kind == :dish { <MenuChoice id={id} dish={recipe}/> }
  <section>
    <h3>"Made with"</h3>
    if recipe.parts.is_empty() {
      <p class="muted">"Nothing yet, so nothing can be marked absent."</p>
    }
    <ul class="parts" id="parts" tabindex="-1">
      for part in recipe.parts key part.id { <PartLine recipe={id} part={part}/> }
    </ul>
    <PartPicker
      recipe={id}
      id="new-part"
      aria-label="Add to the recipe"
      placeholder="Add an ingredient or another recipe"
    />
    if recipe.kind == :dish {
      <small>
        "Check Garnish for anything that you can leave off an order. Give any other line a stand-in, if you'd serve something else in its place."
      </small>
    }
  </section>
  <EquipmentChoices id={id} recipe={recipe}/>
}

view MenuChoice(id: Id, dish: Item) {
  <section>
    <label>
      <input
        type="checkbox"
        checked={not dish.is_off_menu}
        on.change={store.change(it => it.set_on_menu(id, checked))}
      />
      "On the menu"
    </label>
    if dish.is_off_menu and not store.current.stand_in_users_of(id).is_empty() {
      <small>"It isn't suggested as a stand-in while it's off."</small>
    }
    if dish.is_off_menu and not store.current.users_of(id).is_empty() {
      <small>
        "It still counts in the recipes that list it, and doesn't take them off the menu."
      </small>
    }
  </section>
}

view PartLine(recipe: Id, part: Part) {
  var is_adding = false
  name = store.current.name_of(part.id)
  can_be_swapped = store.current.is_a(recipe, :dish) and not part.is_garnish

  <li>
    <span><ItemLink id={part.id}/></span>
    if can_be_swapped {
      <button
        class="ghost small add-stand-in"
        aria-label="Add a stand-in for {name}"
        aria-expanded={@is_adding}
        on.click={@is_adding = not @is_adding}
      >
        <Icon name={icons.plus}/>"Stand-in"
      </button>
    }
    if store.current.is_a(recipe, :dish) {
      <label>
        <input
          type="checkbox"
          aria-label="Garnish: {name}"
          checked={part.is_garnish}
          on.change={store.change(it => it.set_garnish(recipe, part.id, checked))}
        />
        "Garnish"
      </label>
    }
    <button
      class="ghost icon small"
      aria-label="Take out {name}"
      on.click={store.change(it => it.remove_part(recipe, part.id))}
    >
      <Icon name={icons.x}/>
    </button>
    if not part.stand_ins.is_empty() { <StandIns dish={recipe} part={part}/> }
    if can_be_swapped and @is_adding {
      <div class="picker">
        <PartPicker
          recipe={recipe}
          line={part.id}
          autofocus
          aria-label="Stand-in for {name}"
          placeholder="What you'd serve in its place"
        />
      </div>
    }
  </li>
}

view StandIns(dish: Id, part: Part) {
  line = store.current.name_of(part.id)

  <ol class="stand-ins" aria-label="Stand-ins for {line}">
    for stand_in in part.stand_ins {
      <li>
        <span><i>"or "</i><ItemLink id={stand_in}/></span>
        <button
          class="ghost icon small"
          aria-label="Take out {store.current.name_of(stand_in)} as a stand-in for {line}"
          on.click={store.change(it => it.remove_stand_in(dish, part.id, stand_in))}
        >
          <Icon name={icons.x}/>
        </button>
      </li>
    }
  </ol>
}

view EquipmentChoices(id: Id, recipe: Item) {
  live choices = store.current.all(:equipment)

  <section>
    <h3>"Shared equipment"</h3>
    if @choices.is_empty() {
      <p class="muted">"There's none yet. Add a fryer or a griddle under Shared equipment."</p>
    }
    <div class="row">
      for equipment in @choices {
        <label>
          <input
            type="checkbox"
            checked={recipe.equipment.has(equipment)}
            on.change={store.change(it => it.set_equipment(id, equipment, checked))}
          />
          {store.current.name_of(equipment)}
        </label>
      }
    </div>
    if not recipe.equipment.is_empty() and recipe.parts.any(part => part.is_garnish) {
      <small id="garnish-hint">
        "This dish's garnishes count as touching its equipment. If they go on afterward, make the cooked part a prep."
      </small>
    }
    if not recipe.equipment.is_empty() and not swaps_of(store.current, id).is_empty() {
      <small id="stand-in-hint">
        "This dish's stand-ins count as touching its equipment, since earlier orders had them."
      </small>
    }
  </section>
}
