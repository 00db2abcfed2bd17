import icons { Icon }
import widgets/tabs
import ../kitchen_files
import ../publishing
import ../screens { Screen }
import ../store
import ../undoing
import ./settings { Settings }

pub view TopBar() {
  <header class="bar">
    <hgroup>
      <h1>
        if store.current.name.is_empty() { "Your kitchen" } else { {store.current.name} }
      </h1>
      <p>"Menu Allergen Matrix"</p>
    </hgroup>
    <tabs.Tabs
      id="screens"
      class="screens"
      aria-label="Screens"
      items={Screen.all}
      selected={screens.current}
      on.select={screens.show(value)}
    >
      view label(screen) {
        {screen.title}
        if screen == :menu and publishing.is_any_stale {
          <span class="dot" role="img" aria-label="out of date"></span>
        }
      }
    </tabs.Tabs>
    if store.is_sample {
      <p class="sample">
        "A sample, with made-up labels. "
        <span>
          <button class="link" on.click={kitchen_files.start_empty()}>"Start your own"</button>
          <button
            class="link"
            data-tip="Its ingredients become unknown, and the warning goes"
            on.click={kitchen_files.keep_recipes()}
          >
            "Keep the recipes"
          </button>
        </span>
      </p>
    }
    <Tools/>
  </header>
}

view Tools() {
  var shows_settings = false

  <div class="tools">
    <button
      class="ghost icon"
      aria-label="Undo"
      data-tip="Undo"
      disabled={not store.can_undo}
      on.click={undoing.go(:undo)}
    >
      <Icon name={icons.undo_2}/>
    </button>
    <button
      class="ghost icon"
      aria-label="Redo"
      data-tip="Redo"
      disabled={not store.can_redo}
      on.click={undoing.go(:redo)}
    >
      <Icon name={icons.redo_2}/>
    </button>
    <button
      class="ghost icon"
      aria-label="Settings"
      data-tip="Name, allergens and backups"
      on.click={@shows_settings = true}
    >
      <Icon name={icons.settings}/>
    </button>
  </div>
  if @shows_settings { <Settings on.close={@shows_settings = false}/> }
}

// Trouble with the browser's storage, which would otherwise pass for the truth about the kitchen.
pub view StorageWarning() {
  if store.is_unsaved {
    <p class="alert danger" role="alert">
      "This browser couldn't save your last change. Download a backup from Settings before you leave."
    </p>
  } else if store.is_unreadable {
    shown = if store.current == store.sample_kitchen {
      "the sample"
    } else {
      "the last one that could"
    }
    <p class="alert danger" role="alert">
      "Your saved kitchen couldn't be read, so this is {shown}. In Settings you can download it, or open a backup."
    </p>
  }
}
