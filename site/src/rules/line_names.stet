// What a suggestion calls a line or a stand-in. Where a dish has two things of one name, their
// kinds tell them apart.
import unicode
import ./kitchen { Id, Kitchen, have_same_recipes }
import ./locality
import ./plates { plated_ids }
import ./routes { is_line_of, is_offered }
import ./stand_ins { swaps_of }
import ./tweaks { Swap, Tweak }
import ./words { in_words, listed }

part proofs/line_names

// Names the garnishes to leave off a dish, as in "Croutons and Pesto (prep)".
pub fn omission_in_words(kitchen: Kitchen, dish: Id, tweaks: [Tweak]) -> Text {
  claim result == omission_wording(kitchen, dish, tweaks)

  left_off = tweaks.filter(tweak => not tweak.is_swap()).map(tweak => tweak.line())
  if left_off.is_empty() { return "" }
  lines = lines_and_stand_ins(kitchen, dish)
  names = left_off.map(id => name_among(kitchen, lines, id))
  prove every i, id in left_off {
    names[i] == line_name(kitchen, id, has_namesake(kitchen, dish, id))
  }

  prove names == left_off.map(id => line_name(kitchen, id, has_namesake(kitchen, dish, id)))
  in_words(names)
}

pub spec fn omission_wording(kitchen: Kitchen, dish: Id, tweaks: [Tweak]) -> [u8] {
  left_off = tweaks.filter(tweak => not tweak.is_swap()).map(tweak => tweak.line())
  listed(left_off.map(id => line_name(kitchen, id, has_namesake(kitchen, dish, id))))
}

// Names a line of the `inner` dish, as in "Bun in Burger", or just "Bun" if that's the dish itself.
pub fn line_in_words(kitchen: Kitchen, dish: Id, inner: Id, line: Id) -> Text {
  lines = lines_and_stand_ins(kitchen, dish)
  place = if inner == dish { "" } else { " in {name_among(kitchen, lines, inner)}" }
  name_among(kitchen, lines, line) + place
}

// What to call a line or a stand-in of the dish that has these `lines`.
pub fn name_among(kitchen: Kitchen, lines: [Id], id: Id) -> Text {
  claim every dish: Id {
    if every other: Id { lines.has(other) == counts_as_line(kitchen, dish, other) } {
      result == name_in(kitchen, dish, id)
    }
  } by {
    unfold name_in(kitchen, dish, id)
  }

  line_name(kitchen, id, shares_its_name(kitchen, id, lines))
}

pub spec fn name_in(kitchen: Kitchen, dish: Id, id: Id) -> [u8] {
  opaque

  item = kitchen.items.get(id) else return "(deleted)"
  if has_namesake(kitchen, dish, id) { item.name + " (" + item.kind.title + ")" } else { item.name }
}

pub fn lines_and_stand_ins(kitchen: Kitchen, dish: Id) -> List<Id> {
  claim every id: Id { result.has(id) == counts_as_line(kitchen, dish, id) }

  plated_ids(kitchen, dish) + swaps_of(kitchen, dish).map(swap => swap.stand_in)
}

pub spec fn counts_as_line(kitchen: Kitchen, dish: Id, id: Id) -> Bool {
  is_line_of(kitchen, dish, id)
    or any swap: Swap { is_offered(kitchen, dish, swap) and swap.stand_in == id }
}

pub spec fn has_namesake(kitchen: Kitchen, dish: Id, id: Id) -> Bool {
  any other: Id {
    other != id
      and counts_as_line(kitchen, dish, other)
      and unicode.name_key(kitchen.name_of(other)) == unicode.name_key(kitchen.name_of(id))
  }
}

fn shares_its_name(kitchen: Kitchen, id: Id, lines: [Id]) -> Bool {
  wanted = unicode.name_key(kitchen.name_of(id))
  lines.any(other => other != id and unicode.name_key(kitchen.name_of(other)) == wanted)
}

fn line_name(kitchen: Kitchen, id: Id, needs_kind: Bool) -> Text {
  claim if kitchen.items.get(id) is some(item) {
    result == if needs_kind { item.name + " (" + item.kind.title + ")" } else { item.name }
  }

  name = kitchen.name_of(id)
  if needs_kind and kitchen.items.get(id) is some(item) {
    "{name} ({item.kind.title})"
  } else {
    name
  }
}
