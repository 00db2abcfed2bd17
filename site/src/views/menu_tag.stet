import ../rules/kitchen { Id }
import ../store

// Follows an item's name, and shows nothing unless that's a dish which is off the menu.
pub view MenuTag(id: Id) {
  if store.current.is_off_menu(id) { " " <span class="badge off-menu">"Off the menu"</span> }
}
