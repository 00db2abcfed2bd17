import test_tabs { BrowserTab, css, open_tab }
import ../page { add_item, click_cell, marks, open_with, saved, store_kitchen }
import ../rules/allergens { Label }
import ../rules/builders { stock, toast_kitchen }
import ../rules/kitchen { Kitchen }

with test_tabs

test "an ingredient lists the dishes that it goes into, and those that it only touches" {
  tab = open_tab("/")
  click_cell(tab, "#ingredients", "Cod", "Fish")
  expect tab.texts(css("#goes-into button")) == ["Fish and chips"]
  expect tab.texts(css("#traces-in button")) == ["Basket of fries"]

  tab.click(css("#traces-in button"))
  expect tab.texts(css("#verdict")) == ["May contain fish"]
}

test "what's still unknown is listed, until its label has been read" {
  tab = open_tab("/")
  add_item(tab, "dish", "Soup")
  tab.click("Close")
  expect tab.texts(css("#unknowns li"))
    == ["Chili crisp crustaceans, peanuts and sesame", "Soup what's in it"]

  tab.click(css("#unknowns button", text: "Chili crisp"))
  tab.click("Peanuts: Contains")
  tab.click("I've read the label: the rest are absent")
  expect marks(tab, "#recipes", "Tofu rice bowl") == "- - - - - C* - C C*"
  tab.click("Close")
  expect tab.texts(css("#unknowns li")) == ["Soup what's in it"]
}

test "a path leads to its ingredient's cell, even far down the grid" {
  tab = open_tab("/")
  click_cell(tab, "#recipes", "Beet salad", "Peanuts")
  tab.click(css("#paths button", text: "Walnuts"))
  expect tab.texts(css("#ingredients tr:has(.is-current) [data-name]")) == ["Walnuts"]
  tab.click(css(".fill button", text: "Absent"))
  expect marks(tab, "#recipes", "Beet salad") == "C* - - - C* - - - -"
}

fn retype_supplier(tab: BrowserTab, name: Str) {
  tab.type("Supplier", name)
  tab.press("enter")
}

test "another supplier is a new product or a correction, and either is one Undo" {
  tab = open_with(toast_kitchen())
  click_cell(tab, "#ingredients", "Bread", "Ingredient")
  retype_supplier(tab, "Metro")
  expect tab.is_visible("Is Bread from Metro a new product?")
  tab.click("Cancel")
  expect tab.value("Supplier") == "Corner Bakery" and tab.is_disabled("Undo")

  for (answer, toast) in [("A correction", "- -"), ("A new product", "U U")] {
    retype_supplier(tab, "Metro")
    tab.click(answer)
    expect tab.value("Supplier") == "Metro" and marks(tab, "#recipes", "Toast") == toast

    tab.click("Undo")
    expect tab.value("Supplier") == "Corner Bakery" and marks(tab, "#recipes", "Toast") == "- -"
    expect tab.is_disabled("Undo")
  }
}

test "a label only outlasts its supplier if the cook says so, however the field is left" {
  set_time_limit(120s)
  way_out = each("enter", "tab", "another row", "another screen")
  var before = toast_kitchen()
  bread = before.all(:ingredient)[0]
  _ = stock(edit before, "Salt", :absent)
  tab = open_with(before)
  for (was, typed, answer) in [
    ("Corner Bakery", " Metro ", "A new product"),
    ("Corner Bakery", "Metro", "A correction"),
    ("Corner Bakery", "Metro", "Cancel"),
    ("Corner Bakery", "Metro", "escape"),
    ("Corner Bakery", "Corner Bakery ", ""),
    ("Corner Bakery", " ", ""),
    ("", "Metro", ""),
  ] {
    before.set_supplier(bread, was)
    store_kitchen(tab, before)
    tab.click("Matrix")
    click_cell(tab, "#ingredients", "Bread", "Ingredient")
    tab.type("Supplier", typed)
    match way_out {
      "another row" => click_cell(tab, "#ingredients", "Salt", "Ingredient")
      "another screen" => tab.click("A guest asks")
      else => tab.press(way_out)
    }

    if answer != "" { expect saved(tab) == before }
    if answer == "escape" { tab.press(answer) } else if answer != "" { tab.click(answer) }

    // A new product is unknown for the allergens that aren't tracked too.
    var expected = copy before
    if answer is not "Cancel" | "escape" { expected.set_supplier(bread, typed) }
    if answer == "A new product" { expected.set_label(bread, Label {}) }
    expect saved(tab) == expected and not tab.is_visible(css("dialog"))
  }
}

test "an answer isn't given to whatever has taken the ingredient's place" {
  tab = open_with(toast_kitchen())
  click_cell(tab, "#ingredients", "Bread", "Ingredient")
  retype_supplier(tab, "Metro")
  var other = Kitchen()
  _ = stock(edit other, "Cheese", :contains)
  store_kitchen(tab, other)
  tab.click("A new product")
  expect saved(tab) == other and tab.is_visible("That's no longer in the kitchen.")
}
