// Takes the menu's table out of the page, and remembers what it said then.
import browser
import json { Json }
import locale
import storage
import widgets/toasts
import ./rules/changes
import ./rules/exports
import ./rules/menu { Menu }
import ./store

pub data Export { date: Text, menu: Menu }
pub Export is Json

const no_export = Export { date: "", menu: Menu { restaurant: "", allergens: [], dishes: [] } }

live saved = storage.slot("last export", no_export)

pub live last_export = @saved.found

pub live is_stale =
  @last_export is some(last) and not changes.reads_the_same(last.menu, store.online_menu)

fn today() -> Text {
  locale.date(locale.local_date(Clock.now()) else panic("today has a date"))
}

fn next_export() -> Export { Export { date: today(), menu: store.online_menu } }

pub fn remember(exported: Export) { @saved.set(exported) }

pub action copy_html() {
  skip if running

  next = next_export()
  if await Clipboard.write(exports.html_table(next.menu, next.date).text()) {
    remember(next)
    toasts.show("Copied. Paste it into an HTML block on your site.", kind: :success)
  } else {
    toasts.show("This browser wouldn't copy it. Download the web page instead.", kind: :error)
  }
}

pub fn download_html() {
  next = next_export()
  Files.download(File([exports.html_page(next.menu, next.date).text()], "allergens.html"))
  remember(next)
}

pub fn download_csv() {
  next = next_export()

  // Excel needs the byte order mark to read accents.
  Files.download(File(["\u{feff}", exports.csv_table(next.menu)], "allergens.csv"))
  remember(next)
}
