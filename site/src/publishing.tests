import random
import test_tabs { BrowserTab, css, wait }
import ./page { has_dot, make_copies, notices, open_with, show_menu, store_kitchen, type_mark }
import ./rules/allergens { Mark }
import ./rules/builders { diner, toast_kitchen }

with test_tabs

test "downloading the CSV doesn't clear the warning about the site's table" {
  tab = open_with(toast_kitchen())
  for step in ["Online menu", "Web page", "Matrix"] { tab.click(step) }
  type_mark(tab, "Bread", "Milk", "c")
  show_menu(tab)
  tab.click("CSV")
  expect tab.texts(css(".stale dl > div")) == ["Toast Milk was absent, contains"]
  expect tab.count(css(".dot")) == 1
}

table Button | label: Str  | makes: Str {
  copy_html  | "Copy HTML" | "site's table"
  web_page   | "Web page"  | "site's table"
  csv        | "CSV"       | "CSV"
  print      | "Print"     | "printout"
}

const copy_names: List<Text> = ["site's table", "CSV", "printout"]

type Step = press(Button) | stop_tracking | mark_bread | next_day | reload | back_up

// What a copy says of Toast's milk, and the day in March when it was made.
data Made { milk: Mark, day: Int }

fn set_milk(tab: BrowserTab, mark: Mark) {
  var kitchen = toast_kitchen()
  kitchen.set_mark(kitchen.all(:ingredient)[0], :milk, mark)
  store_kitchen(tab, kitchen)
}

fn expect_notices(tab: BrowserTab, made: Map<Text, Made>, milk: Mark) {
  expect notices(tab) == copy_names.filter(name => made.has(name)).map(name => {
    state = if made[name].milk == milk { "current." } else { "out of date" }
    "The {name} from Mar {made[name].day}, 2027 is {state}"
  })

  expect has_dot(tab) == made.any((_, it) => it.milk != milk)
}

test "each copy is current just when it has today's marks, whatever else was made since" {
  set_time_limit(120s)
  var dice = random.new(each(0..3)), made = Map<Text, Made>(), milk = Mark.absent, day = 1
  var steps = Button.all.map(button => Step.press(button))
  steps += [:stop_tracking, :mark_bread, :mark_bread, :next_day, :reload, :back_up]

  tab = open_with(toast_kitchen())
  tab.click("Online menu")
  for _ in 0..3 {
    dice.shuffle(edit steps)
    for step in steps {
      match step {
        :press(button) => {
          tab.click(button.label)
          made[button.makes] = Made { milk, day }
        }
        :stop_tracking => {
          name = copy_names[dice.below(copy_names.size)]
          if made.swap_remove(name) is not none { tab.click("Stop tracking the {name}") }
        }
        :mark_bread => {
          milk = [Mark.absent, :contains, :unknown][dice.below(3)]
          set_milk(tab, milk)
        }
        :next_day => {
          wait(24h)
          day += 1
        }
        :back_up => for label in ["Settings", "Download a backup", "Done"] { tab.click(label) }
        :reload => {
          tab.reload()
          show_menu(tab)
        }
      }

      expect_notices(tab, made, milk)
    }
  }
}

fn stale_copies(tab: BrowserTab) -> List<Text> {
  copy_names.filter(name => tab.count(css(".stale h3"), showing: name) > 0)
}

test "three copies go out of date together, and each is renewed by itself" {
  set_time_limit(120s)
  tab = open_with(toast_kitchen())
  for step in ["Online menu", "Copy HTML", "CSV", "Print", "Matrix"] { tab.click(step) }
  type_mark(tab, "Bread", "Milk", "c")
  show_menu(tab)
  expect stale_copies(tab) == copy_names
  expect tab.texts(css(".stale dl")) == List.filled(3, Text("Toast Milk was absent, contains"))

  for step in ["Settings", "Download a backup", "Done"] { tab.click(step) }
  expect stale_copies(tab) == copy_names

  tab.click("CSV")
  expect stale_copies(tab) == ["site's table", "printout"]
  tab.reload()
  show_menu(tab)
  expect notices(tab) == [
    "The site's table from Mar 1, 2027 is out of date",
    "The CSV from Mar 1, 2027 is current.",
    "The printout from Mar 1, 2027 is out of date",
  ]

  tab.click("Web page")
  expect stale_copies(tab) == ["printout"] and has_dot(tab)
  tab.click("Stop tracking the printout")
  expect notices(tab).size == 2 and tab.count(css(".stale, .dot")) == 0
}

test "a printout bears the day that it's printed, and none of the notices" {
  tab = open_with(toast_kitchen())
  for step in ["Online menu", "CSV"] { tab.click(step) }
  expect not tab.has_text(css("main"), "Printed")
  wait(48h)
  tab.set_printing(true)
  expect tab.is_visible("Printed Mar 3, 2027.") and notices(tab).is_empty()
}

test "a copy that storage has no room to remember isn't taken for the one before it" {
  tab = open_with(toast_kitchen())
  for step in ["Online menu", "CSV"] { tab.click(step) }
  set_milk(tab, :contains)
  tab.set_storage_full(true)
  tab.click("CSV")
  expect notices(tab) == ["The CSV from Mar 1, 2027 is current."]

  tab.set_storage_full(false)
  set_milk(tab, :absent)
  expect stale_copies(tab) == ["CSV"]
  if each(true, false) { tab.reload() } else { tab.click("Stop tracking the CSV") }
  show_menu(tab)
  expect notices(tab).is_empty()
}

test "two tabs that make different copies keep each other's records" {
  (office, kitchen) = (open_with(toast_kitchen()), open_with(toast_kitchen()))
  for tab in [office, kitchen] { tab.click("Online menu") }
  office.click("Web page")
  kitchen.click("Print")
  set_milk(kitchen, :contains)
  office.click("CSV")
  kitchen.click("Stop tracking the site's table")
  for tab in [office, kitchen] {
    expect stale_copies(tab) == ["printout"] and notices(tab).size == 2
  }
}

test "a copy that's made again has today's marks, and not those of the one before" {
  tab = open_with(toast_kitchen())
  for (mark, cells) in [
    (Mark.absent, "<td class='absent'>Absent</td><td class='absent'>Absent</td>"),
    (:contains, "<td class='contains'>Contains</td><td class='absent'>Absent</td>"),
  ] {
    set_milk(tab, mark)
    made = make_copies(tab)
    for text in [made.web_page, made.copied_html] {
      expect text.contains("<tr><th scope='row'>Toast</th>{cells}</tr>")
    }

    expect made.csv.lines()[1..] == ["Toast,{mark.title},Absent,"]
  }
}

test "a copy's record has each entry's advice beside its finding, as it's always been saved" {
  tab = open_with(diner().kitchen)
  for step in ["Online menu", "CSV"] { tab.click(step) }
  record = tab.stored(:local, "last CSV") else ""
  contains = `"finding":{"is_in":true,"may_be_in":true,"has_unknown":false}`
  swap = `{"line":"Bun","stand_in":"Almond bun","contains":["tree_nuts"],"may_contain":["milk"],"unknown":[]}`
  expect record.contains(`{"allergen":"milk",` + contains + `,"without":"Cheddar","swaps":[]}`)
  expect record.contains(
    `{"allergen":"gluten",` + contains + `,"without":"","swaps":[` + swap + `]}`
  )
}
