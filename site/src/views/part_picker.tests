import random

// A search for one of these finds several, and the last two are spelled with combining accents.
const names = [
  "Pate", "Pâte", "Pâté", "Pâté en croûte", "Butter", "Almond butter", "Mais", "Maïs",
  "Pe\u{302}che", "Pe\u{301}che\u{301}",
]

test "whatever is named in full is the first choice" (seed: u64) {
  var dice = random.new(seed), kitchen = Kitchen(), stocked = List<Text>()
  recipe = kitchen.add(:dish, "Toast")
  for name in names {
    if dice.below(4) > 0 { stocked.push(name) }
  }

  dice.shuffle(edit stocked)
  ids = stocked.map(name => kitchen.add([Kind.ingredient, :prep, :dish][dice.below(3)], name))

  for at, name in stocked {
    for typed in [name, " {unicode.lower(name)} "] {
      expect choices(kitchen, recipe, typed).first() == Choice.existing(ids[at])
    }
  }
}
