test "a mark is read from its name, or from the start of it" {
  expect Mark.from_typed("contains") == :contains and Mark.from_typed("C") == :contains
  expect Mark.from_typed(" May contain ") == :may_contain and Mark.from_typed("may") == :may_contain
  expect Mark.from_typed("ABSENT") == :absent and Mark.from_typed("a") == :absent
  expect Mark.from_typed("unknown") == :unknown and Mark.from_typed("u") == :unknown
}

test "a blank is unknown" { expect Mark.from_typed(each("", "  ", "?")) == :unknown }

test "other words aren't guessed at" {
  expect Mark.from_typed(each("almonds", "no", "x", "absent?", "contains traces")) is none
}

expect us_allergens.size == 9 and Allergen.all.size == 14

// A table that's copied from a web page or a PDF often has these.
test "a no-break space is a space" {
  expect Mark.from_typed("\u{a0}contains\u{a0}") == :contains
  expect Mark.from_typed("\u{a0}") == :unknown
}
