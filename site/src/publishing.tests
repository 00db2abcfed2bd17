import json
import random
import test_tabs { BrowserTab, css, wait }
import ./page { open_with, type_mark }
import ./rules/allergens { Mark }
import ./rules/builders { toast_kitchen }

with test_tabs

const menu_tab = ".screens [role=tab]:nth-child(2)"

test "downloading the CSV doesn't clear the warning about the site's table" {
  tab = open_with(toast_kitchen())
  for step in ["Online menu", "Web page", "Matrix"] { tab.click(step) }
  type_mark(tab, "Bread", "Milk", "c")
  for step in [css(menu_tab), "CSV"] { tab.click(step) }
  expect tab.texts(css(".stale dl > div")) == ["Toast Milk was absent, contains"]
  expect tab.count(css(".dot")) == 1
}

table Button | label: Str  | makes: Str {
  copy_html  | "Copy HTML" | "site's table"
  web_page   | "Web page"  | "site's table"
  csv        | "CSV"       | "CSV"
  print      | "Print"     | "printout"
}

const copy_names = ["site's table", "CSV", "printout"]

type Step = press(Button) | stop_tracking | mark_bread | next_day | reload

// What a copy says of Toast's milk, and the day in March when it was made.
data Made { milk: Mark, day: Int }

fn set_milk(tab: BrowserTab, mark: Mark) {
  var kitchen = toast_kitchen()
  kitchen.set_mark(kitchen.all(:ingredient)[0], :milk, mark)
  tab.store(:local, "kitchen", json.encode(kitchen))
}

fn notices(tab: BrowserTab) -> List<Text> { tab.texts(css("#copies :is(h3, .status)")) }

fn expect_notices(tab: BrowserTab, made: Map<Text, Made>, milk: Mark) {
  expect notices(tab) == copy_names.filter(name => made.has(name)).map(name => {
    state = if made[name].milk == milk { "current." } else { "out of date" }
    "The {name} from Mar {made[name].day}, 2027 is {state}"
  })

  expect tab.is_visible(css(".dot")) == made.any((_, it) => it.milk != milk)
}

test "each copy is current just when it has today's marks, whatever else was made since" {
  set_time_limit(120s)
  var dice = random.new(each(0..3)), made = Map<Text, Made>(), milk = Mark.absent, day = 1
  var steps = Button.all.map(button => Step.press(button))
  steps += [:stop_tracking, :mark_bread, :mark_bread, :next_day, :reload]

  tab = open_with(toast_kitchen())
  tab.click("Online menu")
  for _ in 0..3 {
    dice.shuffle(edit steps)
    for step in steps {
      match step {
        :press(button) => {
          tab.click(button.label)
          made[button.makes] = Made { milk, day }
        }
        :stop_tracking => {
          name = copy_names[dice.below(copy_names.size)]
          if made.swap_remove(name) is not none { tab.click("Stop tracking the {name}") }
        }
        :mark_bread => {
          milk = [Mark.absent, :contains, :unknown][dice.below(3)]
          set_milk(tab, milk)
        }
        :next_day => {
          wait(24h)
          day += 1
        }
        :reload => {
          tab.reload()
          tab.click(css(menu_tab))
        }
      }

      expect_notices(tab, made, milk)
    }
  }
}
