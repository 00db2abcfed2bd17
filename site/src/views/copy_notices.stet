import ../publishing { Export, Medium }
import ../rules/changes
import ../rules/menu { Menu }
import ../store
import ./change_list { ChangeList }

// Says of each copy that's tracked whether it's still right.
pub view CopyNotices() {
  <div id="copies" tabindex="-1">
    for medium in Medium.all {
      if publishing.last_export(medium) is some(last) { <Notice medium={medium} last={last}/> }
    }
  </div>
}

view Notice(medium: Medium, last: Export) {
  live is_stale = last.is_stale()
  name = "The {medium.title} from {last.date}"

  <section class.sheet={@is_stale} class.stale={@is_stale} role="status">
    <header>
      if @is_stale {
        <h3>"{name} is out of date"</h3>
      } else {
        <p class="status success">"{name} is current."</p>
      }
      <button
        class="link"
        aria-label="Stop tracking the {medium.title}"
        on.click={publishing.stop_tracking(medium)}
      >
        "Stop tracking"
      </button>
    </header>
    if @is_stale { <Differences before={last.menu}/> }
  </section>
}

view Differences(before: Menu) {
  if before.allergens != store.online_menu.allergens { <p>"Its columns are different now."</p> }
  if before.restaurant != store.online_menu.restaurant {
    <p>"The restaurant's name has changed."</p>
  }
  if before.is_sample != store.online_menu.is_sample {
    <p>
      if before.is_sample {
        "It has the sample's warning, which is gone now."
      } else {
        "It lacks the sample's warning."
      }
    </p>
  }
  <dl>
    for name, difference in changes.differences(before, store.online_menu) {
      <div>
        <dt>{name}</dt>
        <dd>
          match difference {
            :added => "New on the menu"
            :removed => "No longer on the menu"
            :changed(list) => <ChangeList changes={list}/>
          }
        </dd>
      </div>
    }
  </dl>
}
