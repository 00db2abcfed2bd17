// Puts a suggestion into words, with all that its stand-ins bring.
import ./allergens { Allergen, Mark }
import ./findings { Finding, findings, has_unknown, is_in, is_right, may_be_in }
import ./kitchen { Id, Kitchen, have_same_recipes }
import ./line_names {
  counts_as_line, lines_and_stand_ins, name_among, name_in, omission_in_words, omission_wording,
}
import ./locality { have_same_sources }
import ./tweaks { Swap, Tweak }
import ./words { in_words }

part proofs/advice

// One swap, by the names that a guest reads. `inner_dish` is none for the dish's own line. The
// lists are of the stand-in's tracked allergens, and a trace and an unknown don't hide each other.
pub data Replacement {
  line: Text,
  stand_in: Text,
  inner_dish: Text?,
  contains: List<Allergen>,
  may_contain: List<Allergen>,
  unknown: List<Allergen>,
}

// `without` names the garnishes to leave off.
pub data Advice { without: Text, swaps: List<Replacement> = [] }

pub const no_advice = Advice { without: "" }

pub fn Advice.is_empty(self) -> Bool { @without.is_empty() and @swaps.is_empty() }

pub fn Advice.has_swaps(self) -> Bool { not @swaps.is_empty() }

pub fn advice_for(kitchen: Kitchen, dish: Id, tweaks: [Tweak]) -> Advice {
  claim is_advice_for(kitchen, dish, tweaks, result)

  if tweaks.is_empty() { return no_advice }
  swaps = tweaks.filter_map(tweak => tweak.as_swap())
  without = omission_in_words(kitchen, dish, tweaks)
  if swaps.is_empty() { return Advice { without } }

  lines = lines_and_stand_ins(kitchen, dish)
  Advice { swaps: swaps.map(swap => replacement(kitchen, dish, lines, swap)), without }
}

fn replacement(kitchen: Kitchen, dish: Id, lines: [Id], swap: Swap) -> Replacement {
  proved require every id: Id { lines.has(id) == counts_as_line(kitchen, dish, id) }
  claim describes(kitchen, dish, swap, result)

  found = findings(kitchen, swap.stand_in, Allergen.all)
  Replacement {
    line: name_among(kitchen, lines, swap.line),
    stand_in: name_among(kitchen, lines, swap.stand_in),
    inner_dish: if swap.dish == dish { none } else { name_among(kitchen, lines, swap.dish) },
    contains: brought_as(kitchen, swap.stand_in, found, :contains),
    may_contain: brought_as(kitchen, swap.stand_in, found, :may_contain),
    unknown: brought_as(kitchen, swap.stand_in, found, :unknown),
  }
}

fn brought_as(kitchen: Kitchen, id: Id, found: [Finding], mark: Mark) -> List<Allergen> {
  proved require found.size == Allergen.all.size
  proved require every it: Allergen { is_right(kitchen, id, [], it, found[Int(it)]) }
  claim result == brought(kitchen, id, mark)

  proof filter_same(
    kitchen.tracked,
    it => is_warned_as(found[Int(it)], mark),
    it => brings(kitchen, id, it, mark),
  )
  kitchen.tracked.filter(it => is_warned_as(found[Int(it)], mark))
}

fn is_warned_as(finding: Finding, mark: Mark) -> Bool {
  finding.mark() == mark or (mark == :unknown and finding.is_open_question())
}

pub spec fn brought(kitchen: Kitchen, id: Id, mark: Mark) -> [Allergen] {
  kitchen.tracked.filter(it => brings(kitchen, id, it, mark))
}

spec fn brings(kitchen: Kitchen, id: Id, allergen: Allergen, mark: Mark) -> Bool {
  if is_in(kitchen, id, [], allergen) { return mark == :contains }
  (is_trace, is_unknown) =
    (may_be_in(kitchen, id, [], allergen), has_unknown(kitchen, id, [], allergen))
  match mark {
    :contains => false
    :may_contain => is_trace
    :unknown => is_unknown
    :absent => not is_trace and not is_unknown
  }
}

pub spec fn is_advice_for(kitchen: Kitchen, dish: Id, tweaks: [Tweak], advice: Advice) -> Bool {
  swaps = tweaks.filter_map(tweak => tweak.as_swap())
  advice.without == omission_wording(kitchen, dish, tweaks)
    and advice.swaps.size == swaps.size
    and every i, swap in swaps { describes(kitchen, dish, swap, advice.swaps[i]) }
}

spec fn describes(kitchen: Kitchen, dish: Id, swap: Swap, it: Replacement) -> Bool {
  id = swap.stand_in
  it.line == name_in(kitchen, dish, swap.line)
    and it.stand_in == name_in(kitchen, dish, id)
    and match it.inner_dish {
      some(name) => swap.dish != dish and name == name_in(kitchen, dish, swap.dish)
      none => swap.dish == dish
    }
    and it.contains == brought(kitchen, id, :contains)
    and it.may_contain == brought(kitchen, id, :may_contain)
    and it.unknown == brought(kitchen, id, :unknown)
}

// As in "replace Bun with Lettuce in Burger, and leave off Cheddar".
pub fn Advice.request(self) -> Text {
  claim if @swaps.size == 0 and @without != "" { result == "leave off " + @without }

  var clauses = @swaps.map(swap => swap.request())
  if not @without.is_empty() { clauses.push("leave off {@without}") }
  last = clauses.pop() else return ""
  if clauses.is_empty() { last } else { "{clauses.join(", ")}, and {last}" }
}

// The request, to stand by itself.
pub fn Advice.heading(self) -> Text {
  request = @request()
  first = request.first_bytes(1)
  first.upper_ascii() + request[first.size..]
}

fn Replacement.request(self) -> Text {
  "replace {@line} with {@stand_in}{if @inner_dish is some(dish) { " in {dish}" } else { "" }}"
}

// A sentence for each stand-in that brings anything, once.
pub fn Advice.warnings(self) -> List<Text> {
  claim every swap in @swaps {
    if swap.warning() is some(sentence) { result.has(sentence) }
  }

  Set.of(@swaps.filter_map(swap => swap.warning())).keys()
}

// As in "Almond bun contains tree nuts and may contain milk."
pub fn Replacement.warning(self) -> Text? {
  claim every allergen in @contains + @may_contain + @unknown {
    result is some(sentence) and sentence.contains(allergen.word())
  }

  clauses = clause("contains", @contains)
    + clause("may contain", @may_contain)
    + clause("is unknown for", @unknown)
  if clauses.is_empty() { none } else { "{@stand_in} {in_words(clauses)}." }
}

fn clause(verb: Str, allergens: [Allergen]) -> List<Text> {
  claim every allergen in allergens { result.size == 1 and result[0].contains(allergen.word()) }

  if allergens.is_empty() { return [] }
  ["{verb} {in_words(allergens.map(allergen => allergen.word()))}"]
}

// The request and then the warnings, as they end a note.
pub fn Advice.text(self) -> Text {
  claim if @swaps.size == 0 and @without != "" { result == "leave off " + @without + "." }
  claim every sentence in @warnings() { result.contains(sentence) }

  sentences = ["{@request()}."] + @warnings()
  proof words.joins_them_all(sentences, " ")
  sentences.join(" ")
}
