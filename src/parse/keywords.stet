// The words that a line begins with, unless it's a row of a picture.

// Each is spelled as its name. A message lists them in this order.
pub type Keyword = grid | wrap | let | lock | color | rule | repeat | first | random

pub fn first_word(text: Str) -> Str { text.cut(' ').0 }

pub fn after_first_word(text: Str) -> Str? { text.cut(' ').1 }

pub fn Keyword.at_start(text: Str) -> Keyword? {
  claim every keyword: Keyword { (result == keyword) == (first_word(text) == keyword.name) }

  Keyword.from_name(first_word(text))
}

// All of them, in the form "a, b or c".
pub fn choices() -> Text {
  words = Keyword.all.map(keyword => keyword.name)
  last = words.size - 1
  "{words[..last].join(", ")} or {words[last]}"
}
