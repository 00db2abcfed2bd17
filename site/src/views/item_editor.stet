// Edits one item of any kind.
import icons { Icon }
import widgets/toasts
import ../matrix_edits
import ../rules/allergens { Allergen }
import ../rules/kitchen { Id, Item }
import ../store
import ./ingredient_editor { IngredientEditor }
import ./item_link { ItemLink }
import ./recipe_editor { RecipeEditor }

pub view ItemEditor(id: Id, item: Item, allergen: Allergen?) {
  live users = store.current.users_of(id)
  live stand_in_users = store.current.stand_in_users_of(id)
  live is_held = not (@users.is_empty() and @stand_in_users.is_empty())

  fn delete() {
    name = copy item.name
    if store.change(it => it.remove(id)) { toasts.show("Deleted {name}. Undo brings it back.") }
  }

  if item.kind.is_recipe { <RecipeEditor id={id} recipe={item}/> }
  if item.kind == :ingredient {
    <IngredientEditor id={id} ingredient={item} current={allergen}/>
  }
  if not @users.is_empty() {
    <section>
      <h3>
        if item.kind == :equipment { "Shared by" } else { "Listed in the recipe for" }
      </h3>
      <div class="chips" id="users">
        for user in @users { <ItemLink id={user}/> }
      </div>
    </section>
  } else if item.kind == :equipment {
    <p class="muted">"Nothing uses it yet. Check it off in each recipe that's cooked in it."</p>
  }

  if not @stand_in_users.is_empty() {
    <section>
      <h3>"A stand-in in"</h3>
      <div class="chips" id="stands-in">
        for user in @stand_in_users { <ItemLink id={user}/> }
      </div>
    </section>
  }

  if item.kind == :equipment {
    <small>
      "Equipment only passes on traces. A fryer's oil is eaten, so list it in each recipe that's fried."
    </small>
  }

  <section>
    <label>
      "Name"
      <input
        id="item-name"
        autocomplete="off"
        value={matrix_edits.held_name(id) else item.name}
        on.change={matrix_edits.save_typed(:rename(id, value))}
      />
    </label>
    <div class="row">
      <button class="small" disabled={@is_held} on.click={delete()}>
        <Icon name={icons.trash_2}/>"Delete"
      </button>
      if not @users.is_empty() {
        <small>"Not while a recipe uses it."</small>
      } else if @is_held {
        <small>"Not while it's a stand-in."</small>
      }
    </div>
  </section>
}
