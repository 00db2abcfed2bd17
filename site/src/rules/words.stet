// Puts lists into English.
import ./kitchen { Id, Kitchen }

// As in "milk, eggs and fish".
pub fn in_words(words: [Text]) -> Text {
  claim result == listed(words)

  last = words.last() else return ""
  if words.size == 1 { last } else { "{words[..words.size - 1].join(", ")} and {last}" }
}

// Every word is there, in order.
pub spec fn listed(words: [Text]) -> [u8] {
  if words.size == 0 { return "" }
  if words.size == 1 { return words[0] }
  words[..words.size - 1].join(", ") + " and " + words[words.size - 1]
}

pub fn names_in_words(kitchen: Kitchen, ids: [Id]) -> Text {
  claim result == listed(ids.map(id => kitchen.name_of(id)))

  in_words(ids.map(id => kitchen.name_of(id)))
}

expect in_words([]) == "" and in_words(["a"]) == "a" and in_words(["a", "b", "c"]) == "a, b and c"
