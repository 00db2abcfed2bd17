// Puts lists into English.
import ./kitchen { Id, Kitchen }

// As in "milk, eggs and fish".
pub fn in_words(words: [Text]) -> Text {
  last = words.last() else return ""
  if words.size == 1 { last } else { "{words[..words.size - 1].join(", ")} and {last}" }
}

pub fn names_in_words(kitchen: Kitchen, ids: [Id]) -> Text {
  in_words(ids.map(id => kitchen.name_of(id)))
}

expect in_words([]) == "" and in_words(["a"]) == "a" and in_words(["a", "b", "c"]) == "a, b and c"
