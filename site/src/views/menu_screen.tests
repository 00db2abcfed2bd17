import test_tabs { css, open_tab }
import ../page { marks, row, type_mark }

with test_tabs

test "the menu has each dish's marks, and notes the garnishes that account for them" {
  tab = open_tab("/")
  tab.click("Online menu")
  expect tab.count(css("#menu [data-name]")) == 10
  expect marks(tab, "#menu", "Caesar salad") == "C C C - - - C* - M*"
  expect tab.texts(css("{row("#menu", "Beet salad")} small")) == [
    "* To avoid milk, leave off Goat cheese.",
    "* To avoid tree nuts and peanuts, leave off Walnuts.",
  ]
  expect tab.count(css("{row("#menu", "Basket of fries")} small")) == 0
}

test "what's copied and downloaded has the latest marks" {
  tab = open_tab("/")
  type_mark(tab, "Berries", "Milk", "u")
  tab.click("Online menu")
  for button in ["Copy HTML", "Web page", "CSV"] { tab.click(button) }

  sorbet = "Berry sorbet</th><td class='unknown'>Unknown</td><td class='absent'>"
  expect (tab.copied() else "").contains(sorbet)
  expect tab.downloads().map(file => file.name) == ["allergens.html", "allergens.csv"]
  expect tab.downloads()[0].text().contains(sorbet)
  expect tab.downloads()[1].text().contains("\nBerry sorbet,Unknown,Absent,")
}
