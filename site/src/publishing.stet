// Takes the menu's table out of the page.
import browser
import locale
import widgets/toasts
import ./rules/exports
import ./store

fn today() -> Text {
  locale.date(locale.local_date(Clock.now()) else panic("today has a date"))
}

pub action copy_html() {
  skip if running

  if await Clipboard.write(exports.html_table(store.online_menu, today()).text()) {
    toasts.show("Copied. Paste it into an HTML block on your site.", kind: :success)
  } else {
    toasts.show("This browser wouldn't copy it. Download the web page instead.", kind: :error)
  }
}

pub fn download_html() {
  Files.download(File([exports.html_page(store.online_menu, today()).text()], "allergens.html"))
}

pub fn download_csv() {
  // Excel needs the byte order mark to read accents.
  Files.download(File(["\u{feff}", exports.csv_table(store.online_menu)], "allergens.csv"))
}
