import icons { Icon }
import widgets/dialog
import ../rules/kitchen { Kind }
import ../selection
import ../store

table hint(kind: Kind) -> Str {
  :dish       => "Something on the menu, put together for each order."
  :prep       => "Something made ahead, such as a sauce, a batter or a batch of fries."
  :equipment  => "Something that recipes share, such as a fryer, a griddle or a slicer."
  :ingredient => "Something that you buy. Every allergen starts as unknown."
}

pub view AddButton(kind: Kind) {
  var is_asking = false

  <button class="small end" on.click={@is_asking = true}>
    <Icon name={icons.plus}/>"Add {kind.title}"
  </button>
  if @is_asking { <NameDialog kind={kind} on.close={@is_asking = false}/> }
}

view NameDialog(kind: Kind, on.close) {
  var name = ""
  live is_taken = store.current.find(kind, @name) is not none

  fn add() {
    typed = copy @name
    if not store.change(kitchen => _ = kitchen.add(kind, typed)) { return }
    on.close()
    selection.select(store.current.find(kind, typed) else return)
    if kind.is_recipe { Window.focus("new-part") }
  }

  <dialog.Dialog aria-label="New {kind.title}" on.close={on.close()}>
    <form on.submit={add()}>
      <h2>"New {kind.title}"</h2>
      <label>
        "Name"
        <input id="new-name" autocomplete="off" autofocus value={edit @name}/>
        if @is_taken {
          <small class="danger" role="alert">{kitchen.explain(:name_taken)}</small>
        } else {
          <small>{hint(kind)}</small>
        }
      </label>
      <footer>
        <button type="button" on.click={on.close()}>"Cancel"</button>
        <button class="primary" disabled={@name.is_blank() or @is_taken}>"Add"</button>
      </footer>
    </form>
  </dialog.Dialog>
}
