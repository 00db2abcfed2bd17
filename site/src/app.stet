import icons { Icon }
import site
import widgets/shortcuts
import widgets/tabs
import widgets/toasts
import widgets/tooltips
import ./publishing
import ./screens { Screen }
import ./store
import ./views/guest_screen { GuestScreen }
import ./views/matrix_screen { MatrixScreen }
import ./views/menu_screen { MenuScreen }
import ./views/supplier_screen { SupplierScreen }

const config = site.Config { base: "./" }

type Command = undo | redo

const commands = [
  shortcuts.Command { id: Command.undo, label: "Undo", keys: "mod+z" },
  shortcuts.Command { id: Command.redo, label: "Redo", keys: "mod+shift+z" },
]

fn run(command: Command) {
  match command {
    :undo => store.step_back()
    :redo => store.step_forward()
  }
}

view Page() {
  var listener = shortcuts.Listener()

  <div
    class="app"
    on.keydown={if @listener.press(event, commands) is some(command) { run(command) }}
  >
    <header class="bar">
      <hgroup>
        <h1>{store.current.name}</h1>
        <p>"Menu Allergen Matrix"</p>
      </hgroup>
      <tabs.Tabs
        id="screens"
        class="screens"
        aria-label="Screens"
        items={Screen.all}
        selected={screens.current}
        on.select={screens.show(value)}
      >
        view label(screen) {
          {screen.title}
          if screen == :menu and publishing.is_stale {
            <span class="dot" role="img" aria-label="out of date"></span>
          }
        }
      </tabs.Tabs>
      <div class="tools">
        <button
          class="ghost icon"
          aria-label="Undo"
          data-tip="Undo"
          disabled={not store.can_undo}
          on.click={run(:undo)}
        >
          <Icon name={icons.undo_2}/>
        </button>
        <button
          class="ghost icon"
          aria-label="Redo"
          data-tip="Redo"
          disabled={not store.can_redo}
          on.click={run(:redo)}
        >
          <Icon name={icons.redo_2}/>
        </button>
      </div>
    </header>
    <main>
      <tabs.Panel id="screens" class="panel" key={screens.current}>
        match screens.current {
          :matrix => <MatrixScreen/>
          :menu => <MenuScreen/>
          :supplier => <SupplierScreen/>
          :guest => <GuestScreen/>
        }
      </tabs.Panel>
    </main>
    <toasts.ToastList/>
    <tooltips.Tooltips/>
  </div>
}
