// The allergens that a kitchen can track, and what an ingredient's label says about each.
import json { Json }
import unicode

// The first nine are the major allergens of US law. The UK and the EU list all fourteen.
pub table Allergen | title: Str     | is_major_in_us: Bool {
  milk             | "Milk"         | true
  eggs             | "Eggs"         | true
  fish             | "Fish"         | true
  crustaceans      | "Crustaceans"  | true
  tree_nuts        | "Tree nuts"    | true
  peanuts          | "Peanuts"      | true
  gluten           | "Wheat/gluten" | true
  soy              | "Soy"          | true
  sesame           | "Sesame"       | true
  mollusks         | "Mollusks"     | false
  mustard          | "Mustard"      | false
  celery           | "Celery"       | false
  sulfites         | "Sulfites"     | false
  lupin            | "Lupin"        | false
}

pub Allergen is Json

pub const us_allergens: List<Allergen> = Allergen.all.filter(allergen => allergen.is_major_in_us)

// Wheat and gluten share a column, so an "absent" there speaks for all of these.
pub const gluten_hint = "Wheat/gluten covers wheat, barley, rye and oats."

// The allergen's name for the middle of a sentence.
pub fn Allergen.word(self) -> Text { @title.lower_ascii() }

pub table Mark | title: Str {
  contains     | "Contains"
  may_contain  | "May contain"
  absent       | "Absent"
  unknown      | "Unknown"
}

pub Mark is Json

pub fn Mark.phrase(self, allergen: Allergen) -> Text {
  match self {
    :contains | :may_contain => "{@title} {allergen.word()}"
    :absent => "No {allergen.word()} recorded"
    :unknown => "Unknown for {allergen.word()}"
  }
}

// Reads what a cook types in a cell, which is a mark's name or any start of it. A blank is unknown,
// so that clearing a cell never declares an allergen absent.
pub fn Mark.from_typed(typed: Str) -> Mark? {
  words = unicode.trim(typed).lower_ascii()
  if words.is_empty() or words == "?" { return :unknown }

  Mark.all.first_where(mark => mark.title.lower_ascii().starts_with(words))
}

// What the cook has recorded about one ingredient.
pub data Label { marks: Map<Allergen, Mark> = Map() }
pub Label is Json

// An allergen that nobody has filled in is unknown.
pub fn Label.mark(self, allergen: Allergen) -> Mark {
  claim if not @marks.has(allergen) { result == :unknown }

  @marks.get(allergen) else :unknown
}

pub fn Label.set(edit self, allergen: Allergen, mark: Mark) {
  claim @mark(allergen) == mark
  claim every other: Allergen { other == allergen or @mark(other) == (old self).mark(other) }

  @marks[allergen] = mark
}

// A copy in which every other allergen is unknown.
pub fn Label.only(self, allergens: [Allergen]) -> Label {
  claim every allergen: Allergen {
    result.mark(allergen) == if allergens.has(allergen) { @mark(allergen) } else { Mark.unknown }
  }

  var marks = copy @marks
  marks.retain((allergen, _) => allergens.has(allergen))
  Label { marks }
}
