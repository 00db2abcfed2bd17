// The sample's made-up labels never reach a guest without the warning.
import test_tabs { BrowserTab, css, open_tab }

with test_tabs

fn rename(tab: BrowserTab, name: Str) {
  tab.click("Settings")
  tab.type("Restaurant's name", name)
  tab.click("Done")
}

test "renaming the sample doesn't pass its labels off as the cook's" {
  tab = open_tab("/")
  rename(tab, "Ada's")
  expect tab.has_text(css(".bar"), "made-up labels")
  for step in ["Online menu", "Copy HTML"] { tab.click(step) }
  expect (tab.copied() else "").contains("made-up labels")
}
