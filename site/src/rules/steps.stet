// Says what an Undo or a Redo did. It compares the two kitchens, so no kind of edit can go unsaid.
import ./allergens { Allergen, Mark }
import ./kitchen { Id, Item, Kitchen }
import ./words { in_words }

const most_names = 3

pub fn describe(before: Kitchen, after: Kitchen) -> Text {
  news = kitchen_news(before, after) + item_news(before, after)
  if news.is_empty() { "Everything reads as it did." } else { news.join(" ") }
}

fn kitchen_news(before: Kitchen, after: Kitchen) -> List<Text> {
  var news = List<Text>()
  if before.origin != after.origin {
    news.push("The sample's warning is {if after.origin == :sample { "back" } else { "gone" }}.")
  }

  if before.name != after.name {
    news.push(
      if after.name.is_empty() {
        "The restaurant now has no name."
      } else {
        "The restaurant is now {after.name}."
      }
    )
  }

  if before.tracked != after.tracked {
    news.push("The columns are now {in_words(after.tracked.map(allergen => allergen.word()))}.")
  }

  news
}

fn item_news(before: Kitchen, after: Kitchen) -> List<Text> {
  kept = after.items.keys().filter(id => is_in_both(before, after, id))
  gone = before.items.keys().filter(id => not is_in_both(before, after, id))
  back = after.items.keys().filter(id => not is_in_both(before, after, id))
  renamed = kept.filter(id => before.items[id].name != after.items[id].name)
  resupplied = kept.filter(id => before.items[id].supplier != after.items[id].supplier)
  rewritten = kept.filter(id => not is_same_recipe(before.items[id], after.items[id]))
  moved = kept.filter(id => before.is_off_menu(id) != after.is_off_menu(id))

  [
    sentence("Removed", before, gone),
    sentence("Brought back", after, back),
    sentence("Renamed {names(before, renamed)} to", after, renamed),
    sentence("Changed the recipe for", after, rewritten),
    sentence("Changed the supplier of", after, resupplied),
    menu_news(after, moved.filter(id => not after.is_off_menu(id)), "on"),
    menu_news(after, moved.filter(id => after.is_off_menu(id)), "off"),
    mark_news(before, after, kept),
  ].filter_map(it => it)
}

// In another kitchen, the same id stands for something else.
fn is_in_both(a: Kitchen, b: Kitchen, id: Id) -> Bool {
  a.items.get(id) is some(x)
    and b.items.get(id) is some(y)
    and x.kind == y.kind
    and x.first_name() == y.first_name()
}

fn is_same_recipe(a: Item, b: Item) -> Bool { a.parts == b.parts and a.equipment == b.equipment }

fn menu_news(kitchen: Kitchen, dishes: [Id], on_or_off: Str) -> Text? {
  if dishes.is_empty() { return none }
  "{names(kitchen, dishes)} {if dishes.size == 1 { "is" } else { "are" }} {on_or_off} the menu."
}

fn mark_news(before: Kitchen, after: Kitchen, ids: [Id]) -> Text? {
  changed = ids.flat_map(
    id => Allergen.all
      .filter(
        allergen => before.items[id].label.mark(allergen) != after.items[id].label.mark(allergen)
      )
      .map(allergen => (id, allergen))
  )

  if changed is [(id, allergen)] {
    return "{after.name_of(id)} {now_reads(after.items[id].label.mark(allergen))} {allergen.word()}."
  }

  sentence("Changed {changed.size} marks for", after, Set.of(changed.map(it => it.0)).keys())
}

table now_reads(mark: Mark) -> Str {
  :contains    => "now contains"
  :may_contain => "may now contain"
  :absent      => "is now absent for"
  :unknown     => "is now unknown for"
}

fn sentence(opening: Str, kitchen: Kitchen, ids: [Id]) -> Text? {
  if ids.is_empty() { none } else { "{opening} {names(kitchen, ids)}." }
}

fn names(kitchen: Kitchen, ids: [Id]) -> Text {
  if ids.size > most_names { return "{ids.size} items" }
  in_words(ids.map(id => kitchen.name_of(id)))
}
