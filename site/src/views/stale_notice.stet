import ../publishing
import ../rules/changes
import ../rules/menu { Menu }
import ../store
import ./change_list { ChangeList }

// Says whether the table that was last copied or downloaded is still right.
pub view StaleNotice() {
  last = publishing.last_export else return

  if publishing.is_stale {
    <section class="sheet stale" id="stale" role="status">
      <h3>"The table that you exported on {last.date} is out of date"</h3>
      <Differences before={last.menu}/>
    </section>
  } else {
    <p class="status success" role="status">
      "Nothing has changed since you exported it on {last.date}."
    </p>
  }
}

view Differences(before: Menu) {
  if before.allergens != store.online_menu.allergens { <p>"Its columns are different now."</p> }
  if before.restaurant != store.online_menu.restaurant {
    <p>"The restaurant's name has changed."</p>
  }
  <dl>
    for name, difference in changes.differences(before, store.online_menu) {
      <div>
        <dt>{name}</dt>
        <dd>
          match difference {
            :added => "New on the menu"
            :removed => "No longer on the menu"
            :changed(list) => <ChangeList changes={list}/>
          }
        </dd>
      </div>
    }
  </dl>
}
