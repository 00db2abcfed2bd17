// Works out a dish's mark from the marks of all that reaches it.
import ./allergens { Allergen, Mark }
import ./kitchen { Id, Kitchen }
import ./routes { Route, is_open_route, mark_at_end, passes_equipment }
import ./search { Reach, is_reach_of, last_stop, search }
import ./tweaks { Tweak }

part proofs/findings

// A dish can have a known trace and an unknown ingredient at once. Neither may hide the other, so
// they're kept apart.
pub data Finding { is_in: Bool, may_be_in: Bool, has_unknown: Bool }

pub fn Finding.mark(self) -> Mark {
  if @is_in { return :contains }
  if @may_be_in { return :may_contain }
  if @has_unknown { :unknown } else { :absent }
}

pub const open_question = "May contain, and partly unknown"

// It may be only a trace, but an unknown ingredient could make it more.
pub fn Finding.is_open_question(self) -> Bool { @mark() == :may_contain and @has_unknown }

pub fn Finding.title(self) -> Text {
  if @is_open_question() { open_question } else { @mark().title }
}

pub fn Finding.phrase(self, allergen: Allergen) -> Text {
  "{@mark().phrase(allergen)}{if @is_open_question() { ", and partly unknown" } else { "" }}"
}

// What an item brings by itself, apart from its parts and its equipment.
pub fn own_mark(kitchen: Kitchen, id: Id, allergen: Allergen) -> Mark {
  item = kitchen.items.get(id) else return :unknown
  match item.kind {
    :ingredient => item.label.mark(allergen)
    :dish | :prep => if item.parts.is_empty() { :unknown } else { :absent }
    :equipment => :absent
  }
}

fn sum_up(kitchen: Kitchen, reach: Reach, allergen: Allergen) -> Finding {
  claim result.is_in == any stop, _ in reach {
    own_mark(kitchen, stop.id, allergen) == :contains and stop.way != :trace
  }

  claim result.may_be_in == any stop, _ in reach {
    own_mark(kitchen, stop.id, allergen) is :contains | :may_contain
  }

  claim result.has_unknown
    == any stop, _ in reach { own_mark(kitchen, stop.id, allergen) == :unknown }

  var finding = Finding { is_in: false, may_be_in: false, has_unknown: false }
  for stop, _ in reach {
    mark = own_mark(kitchen, stop.id, allergen)
    if mark == :contains and stop.way != :trace { finding.is_in = true }
    if mark is :contains | :may_contain { finding.may_be_in = true }
    if mark == :unknown { finding.has_unknown = true }
  }

  finding
}

// One finding for each allergen, for what's left of an order once `tweaks` have taken their lines
// off.
pub fn findings(
  kitchen: Kitchen,
  id: Id,
  allergens: [Allergen],
  tweaks: [Tweak] = [],
) -> List<Finding> {
  claim result.size == allergens.size
  claim every i in 0..allergens.size { is_right(kitchen, id, tweaks, allergens[i], result[i]) } by {
    sums_up_routes(kitchen, id, tweaks, search(kitchen, id, tweaks), allergens[i])
  }

  reach = search(kitchen, id, tweaks)
  allergens.map(allergen => sum_up(kitchen, reach, allergen))
}

// Each part of a finding is true exactly when some route bears it out.
pub spec fn is_right(
  kitchen: Kitchen,
  id: Id,
  tweaks: [Tweak],
  allergen: Allergen,
  finding: Finding,
) -> Bool {
  finding.is_in == is_in(kitchen, id, tweaks, allergen)
    and finding.may_be_in == may_be_in(kitchen, id, tweaks, allergen)
    and finding.has_unknown == has_unknown(kitchen, id, tweaks, allergen)
}

pub spec fn is_in(kitchen: Kitchen, id: Id, tweaks: [Tweak], allergen: Allergen) -> Bool {
  any route: Route {
    is_open_route(kitchen, route.ids, id, tweaks)
      and mark_at_end(kitchen, route.ids, allergen) == :contains
      and not passes_equipment(kitchen, route.ids)
  }
}

pub spec fn may_be_in(kitchen: Kitchen, id: Id, tweaks: [Tweak], allergen: Allergen) -> Bool {
  any route: Route {
    is_open_route(kitchen, route.ids, id, tweaks)
      and mark_at_end(kitchen, route.ids, allergen) is :contains | :may_contain
  }
}

pub spec fn has_unknown(kitchen: Kitchen, id: Id, tweaks: [Tweak], allergen: Allergen) -> Bool {
  any route: Route {
    is_open_route(kitchen, route.ids, id, tweaks)
      and mark_at_end(kitchen, route.ids, allergen) == :unknown
  }
}
