// Names: characters that stand for others, as a program's `let` lines say.

// The characters that a name stands for. `any` is `not` with nothing listed.
pub type Meaning { pub readonly is_negated: Bool, pub readonly listed: List<Char> }

pub fn Meaning.new(is_negated: Bool, symbols: [Char]) -> Meaning {
  claim result.is_negated == is_negated
  claim every symbol: Char { result.listed.has(symbol) == symbols.has(symbol) }

  // A list's order and repeats don't matter, so `==` mustn't see them.
  var listed = symbols.sorted()
  listed.dedup()
  Meaning { is_negated, listed }
}

pub fn Meaning.allows(self, symbol: Char) -> Bool { @listed.has(symbol) != @is_negated }

// A name that's given on this line of the program.
pub data Name { symbol: Char, meaning: Frozen<Meaning>, line: Int }

// All of a program's names, from the top down.
pub data Names { all: List<Name> = [] }

pub fn Names.has(self, symbol: Char) -> Bool { @all.any(name => name.symbol == symbol) }

pub fn Names.get(self, symbol: Char) -> read Name? {
  @all.first_where(name => name.symbol == symbol)
}
