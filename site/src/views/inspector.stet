// The panel beside the grids, which explains or edits whatever is selected.
import icons { Icon }
import ../selection
import ../store
import ./explanation { Explanation }
import ./item_editor { ItemEditor }
import ./overview { Overview }
import ./pictures { KindIcon }
import ./tour { Tour }

pub view Inspector() {
  <aside
    id="inspector"
    aria-label="Selection"
    tabindex="-1"
    class.is-open={selection.is_by_hand and selection.current is not none}
  >
    if selection.current is some(selected) and store.current.items.get(selected.id) is some(item) {
      <header>
        <hgroup>
          <p><KindIcon kind={item.kind}/>{item.kind.title}</p>
          <h2>{item.name}</h2>
        </hgroup>
        if item.kind.is_recipe and selected.allergen is not none {
          <button class="small" on.click={selection.select(selected.id)}>
            <Icon name={icons.pencil}/>"Recipe"
          </button>
        }
        <button class="ghost icon small" aria-label="Close" on.click={selection.clear()}>
          <Icon name={icons.x}/>
        </button>
      </header>
      if item.kind != :ingredient and selected.allergen is some(allergen) {
        <Explanation id={selected.id} allergen={allergen}/>
        if store.is_first_visit { <Tour/> }
      } else {
        <ItemEditor id={selected.id} item={item} allergen={selected.allergen} key={selected.id}/>
      }
    } else {
      <Overview/>
    }
  </aside>
}
