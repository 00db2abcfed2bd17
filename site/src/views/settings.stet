// The restaurant's name, its allergens and its backups.
import icons { Icon }
import unicode
import uploads
import widgets/dialog
import ../kitchen_files
import ../rules/allergens { Allergen, us_allergens }
import ../store

fn track(allergens: [Allergen]) { store.change(kitchen => kitchen.track(allergens)) }

fn set_tracked(allergen: Allergen, is_tracked: Bool) {
  others = store.current.tracked.filter(other => other != allergen)
  track(if is_tracked { others + [allergen] } else { others })
}

pub view Settings(on.close) {
  var name = store.current.name
  var is_renamed = false
  var unread = store.unread_text()

  fn save_name() {
    typed = copy @name
    if @is_renamed { store.change(kitchen => kitchen.name = unicode.trim(typed)) }
    @is_renamed = false
  }

  // Escape takes the field away with no change event, so the name is saved on the way out too.
  fn close() {
    save_name()
    on.close()
  }

  <dialog.Dialog aria-label="Kitchen settings" on.close={close()}>
    <div class="settings">
      <h2>"Your kitchen"</h2>
      <label>
        "Restaurant's name"
        <input
          autocomplete="off"
          value={edit @name}
          on.input={@is_renamed = true}
          on.change={save_name()}
          on.keydown.enter.prevent={close()}
        />
      </label>
      <TrackedAllergens/>
      <section>
        <h3>"Backups"</h3>
        <small>
          "Your kitchen is kept in this browser alone, so download a copy now and then."
        </small>
        <div class="row">
          <button class="small" on.click={kitchen_files.download_backup()}>
            <Icon name={icons.download}/>"Download a backup"
          </button>
          <uploads.FileButton
            class="small"
            accept=".json,application/json"
            multiple={false}
            on.files={
              close()
              for file in value { kitchen_files.open_backup(file) }
            }
          >
            <Icon name={icons.upload}/>"Open a backup"
          </uploads.FileButton>
          if @unread is some(text) {
            <button class="small" on.click={kitchen_files.download_unread(text)}>
              <Icon name={icons.download}/>"Download what couldn't be read"
            </button>
          }
        </div>
      </section>
      <footer>
        <button
          class="link"
          on.click={
            close()
            kitchen_files.start_empty()
          }
        >
          "Start empty"
        </button>
        <button
          class="link"
          on.click={
            close()
            kitchen_files.load_sample()
          }
        >
          "Load the sample"
        </button>
        <button class="primary end" on.click={close()}>"Done"</button>
      </footer>
    </div>
  </dialog.Dialog>
}

view TrackedAllergens() {
  <section>
    <h3>"Allergens to track"</h3>
    <div class="segmented">
      <button aria-pressed={store.current.tracked == us_allergens} on.click={track(us_allergens)}>
        "The US nine"
      </button>
      <button aria-pressed={store.current.tracked == Allergen.all} on.click={track(Allergen.all)}>
        "The UK and EU fourteen"
      </button>
    </div>
    <div class="choices">
      for allergen in Allergen.all {
        <label>
          <input
            type="checkbox"
            checked={store.current.tracked.has(allergen)}
            on.change={set_tracked(allergen, checked)}
          />
          {allergen.title}
        </label>
      }
    </div>
  </section>
}
