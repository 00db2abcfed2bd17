// Takes copies of the menu out of the page, and remembers what each said then.
import browser
import json { Json }
import locale
import storage
import widgets/toasts
import ./rules/changes
import ./rules/exports
import ./rules/menu { Menu }
import ./store

// An earlier version had one record for every export. The site's table took over its key, so that
// such a record still counts.
const site_key = "last export"
const csv_key = "last CSV"
const printout_key = "last printout"

// The site's table is one copy, whether it was copied or downloaded.
pub table Medium | title: Str     | key: Str {
  site           | "site's table" | site_key
  csv            | "CSV"          | csv_key
  printout       | "printout"     | printout_key
}

pub data Export { date: Text, menu: Menu }
pub Export is Json

const no_export = Export { date: "", menu: Menu { restaurant: "", allergens: [], dishes: [] } }

// With a slot each, two tabs that make different copies can't undo each other's record.
live last_site = storage.slot(site_key, no_export)
live last_csv = storage.slot(csv_key, no_export)
live last_printout = storage.slot(printout_key, no_export)

pub var print_date = today()

pub live is_any_stale = Medium.all.any(medium => last_export(medium) is some(it) and it.is_stale())

// It's none while that copy isn't tracked.
pub fn last_export(medium: Medium) -> Export? {
  last = match medium {
    :site => @last_site.value
    :csv => @last_csv.value
    :printout => @last_printout.value
  }

  if last == no_export { none } else { last }
}

pub fn Export.is_stale(self) -> Bool { not changes.reads_the_same(@menu, store.online_menu) }

fn today() -> Text {
  locale.date(locale.local_date(Clock.now()) else panic("today has a date"))
}

fn next_export() -> Export { Export { date: today(), menu: store.online_menu } }

// A copy is written from the menu that was just taken, and that's the one which is remembered.
spec fn is_todays(menu: Menu) -> Bool { last next_export returned next and menu == next.menu }

fn remember(medium: Medium, exported: Export) { save(medium, exported) }

pub fn stop_tracking(medium: Medium) { save(medium, no_export) }

fn save(medium: Medium, exported: Export) {
  // If storage is too full for the new record, the old one mustn't come back after a reload, and
  // vouch for a copy that has been replaced.
  _ = Storage.set(:local, medium.key, none)
  match medium {
    :site => @last_site.set(exported)
    :csv => @last_csv.set(exported)
    :printout => @last_printout.set(exported)
  }
}

pub action copy_html() {
  skip if running

  claim before exports.html_table(written, _) { is_todays(written) }
  claim before remember(medium, exported) { medium == :site and is_todays(exported.menu) }

  next = next_export()
  if await Clipboard.write(exports.html_table(next.menu, next.date).text()) {
    remember(:site, next)
    toasts.show("Copied. Paste it into an HTML block on your site.", kind: :success)
  } else {
    toasts.show("This browser wouldn't copy it. Download the web page instead.", kind: :error)
  }
}

pub fn download_html() {
  claim before exports.html_page(written, _) { is_todays(written) }
  claim before remember(medium, exported) { medium == :site and is_todays(exported.menu) }

  next = next_export()
  Files.download(File([exports.html_page(next.menu, next.date).text()], "allergens.html"))
  remember(:site, next)
}

pub fn download_csv() {
  claim before exports.csv_table(written) { is_todays(written) }
  claim before remember(medium, exported) { medium == :csv and is_todays(exported.menu) }

  next = next_export()

  // Excel needs the byte order mark to read accents.
  Files.download(File(["\u{feff}", exports.csv_table(next.menu)], "allergens.csv"))
  remember(:csv, next)
}

// A page can't tell whether anything came out of the printer.
pub action print() {
  skip if running

  @print_date = today()
  await next_draw()
  next = next_export()
  Window.print()
  remember(:printout, next)
}

// The browser's own Print command needs today's date too, on a page that has been open for days.
task date_printouts {
  loop {
    await Window.wait_for(["beforeprint"])
    @print_date = today()
  }
}
