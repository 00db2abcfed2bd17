// Puts lists into English.

// As in "milk, eggs and fish".
pub fn in_words(words: [Text]) -> Text {
  claim result == listed(words)
  claim every word in words { result.contains(word) } by {
    if words.size > 0 { joins_them_all(words[..words.size - 1], ", ") }
  }

  last = words.last() else return ""
  if words.size == 1 { last } else { "{words[..words.size - 1].join(", ")} and {last}" }
}

pub proof fn joins_them_all(parts: [Text], separator: Str) {
  claim every part in parts { parts.join(separator).contains(part) }

  if parts.size > 1 { joins_them_all(parts[..parts.size - 1], separator) }
}

// Every word is there, in order.
pub spec fn listed(words: [Text]) -> [u8] {
  if words.size == 0 { return "" }
  if words.size == 1 { return words[0] }
  words[..words.size - 1].join(", ") + " and " + words[words.size - 1]
}

expect in_words([]) == "" and in_words(["a"]) == "a" and in_words(["a", "b", "c"]) == "a, b and c"
