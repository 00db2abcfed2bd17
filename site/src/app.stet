import site
import widgets/dialog
import widgets/shortcuts
import widgets/tabs
import widgets/toasts
import widgets/tooltips
import ./publishing
import ./rules/menu
import ./screens
import ./store
import ./supplier_draft
import ./undoing { Direction }
import ./views/guest_screen { GuestScreen }
import ./views/matrix_screen { MatrixScreen }
import ./views/menu_screen { MenuScreen }
import ./views/supplier_question { SupplierQuestion }
import ./views/supplier_screen { SupplierScreen }
import ./views/top_bar { StorageWarning, TopBar }

const config = site.Config { base: "./" }

// A table only counts as exported once it has been copied, downloaded or sent to print. The other
// claims stop a handler from going around the first, or from passing off some other download.
claim before publishing.remember(medium, _) {
  match medium {
    :site => Clipboard.write returned true or Files.download called
    :csv => Files.download called
    :printout => Window.print called
  }
}

claim never uses publishing.remember except [
  publishing.copy_html,
  publishing.download_csv,
  publishing.download_html,
  publishing.print,
]

claim never uses Storage.set except [
  publishing.remember,
  publishing.stop_tracking,
  store.change,
  store.step_back,
  store.step_forward,
  supplier_draft.change,
]

// Neither a key nor a button steps through the history behind an unsaved supplier change.
claim before store.step_back() { supplier_draft.is_showing returned false }
claim before store.step_forward() { supplier_draft.is_showing returned false }

const commands = [
  shortcuts.Command { id: Direction.undo, label: "Undo", keys: "mod+z" },
  shortcuts.Command { id: Direction.redo, label: "Redo", keys: "mod+shift+z" },
]

view Page() {
  var listener = shortcuts.Listener()

  <div
    class="app"
    on.keydown={if @listener.press(event, commands) is some(direction) { undoing.go(direction) }}
  >
    <TopBar/>
    <StorageWarning/>
    // Paper has no top bar, and only the menu has a warning of its own.
    if store.is_sample and screens.current != :menu {
      <p class="sample-warning print-only">{menu.sample_warning}</p>
    }
    <main>
      <tabs.Panel id="screens" class="panel" key={screens.current}>
        match screens.current {
          :matrix => <MatrixScreen/>
          :menu => <MenuScreen/>
          :supplier => <SupplierScreen/>
          :guest => <GuestScreen/>
        }
      </tabs.Panel>
    </main>
    <SupplierQuestion/>
    <dialog.ConfirmDialog/>
    <toasts.ToastList/>
    <tooltips.Tooltips/>
  </div>
}
