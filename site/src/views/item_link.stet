import ../rules/allergens { Allergen }
import ../rules/kitchen { Id }
import ../selection
import ../store
import ./pictures { KindIcon }

// An item's name as a chip, which selects it.
pub view ItemLink(id: Id, allergen: Allergen? = none) {
  item = store.current.items.get(id) else return

  <button
    type="button"
    class="plain item-link {item.kind.name}"
    on.click={selection.select(id, allergen)}
  >
    <KindIcon kind={item.kind}/>
    {item.name}
  </button>
}
