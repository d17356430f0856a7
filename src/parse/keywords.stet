// The words of the language. Each line begins with a keyword, unless it's a row of a picture.

pub const arrow = "->"

// Each is spelled as its name, and a message lists them in this order. One that can have the rows
// of a picture under it begins a *heading*.
pub table Keyword | has_rows: Bool {
  grid            | true
  wrap            | false
  let             | false
  lock            | true
  color           | false
  rule            | true
  repeat          | false
  first           | false
  random          | false
}

pub fn first_word(text: Str) -> Str { text.cut(' ').0 }

pub fn after_first_word(text: Str) -> Str? { text.cut(' ').1 }

pub fn Keyword.at_start(text: Str) -> Keyword? {
  claim every keyword: Keyword { (result == keyword) == (first_word(text) == keyword.name) }

  Keyword.from_name(first_word(text))
}

// All of them, in the form "a, b or c".
pub fn choices() -> Text {
  words = Keyword.all.map(keyword => keyword.name)
  last = words.size - 1
  "{words[..last].join(", ")} or {words[last]}"
}
