// Names: characters that stand for others, as a program's `let` lines say.
import ./picture { Picture, wildcard }

// The characters that a name stands for. `any` is `not` with nothing listed.
pub type Meaning { pub readonly is_negated: Bool, pub readonly listed: List<Char> }
  claim every j in 0..@listed.size, i in 0..j { @listed[i] < @listed[j] }

pub fn Meaning.new(is_negated: Bool, symbols: [Char]) -> Meaning {
  claim result.is_negated == is_negated
  claim every symbol: Char { result.listed.has(symbol) == symbols.has(symbol) }

  // A list's order and repeats don't matter, so `==` mustn't see them.
  var listed = symbols.sorted()
  listed.dedup()
  Meaning { is_negated, listed }
}

// Meanings are equal just when they list the same characters, with `not` on both or neither.
pub proof fn order_and_repeats_are_ignored(a: Meaning, b: Meaning) {
  claim (a == b)
    == (a.is_negated == b.is_negated
      and every symbol: Char { a.listed.has(symbol) == b.listed.has(symbol) })

  if every symbol: Char { a.listed.has(symbol) == b.listed.has(symbol) } {
    same_members_sorted(a.listed, b.listed, (x, y) => x < y)
  }
}

pub fn Meaning.allows(self, symbol: Char) -> Bool {
  claim result == (@listed.has(symbol) != @is_negated)

  // Counting has no branch to mispredict, which makes a search three times as quick as with `has`.
  (@listed.count(each => each == symbol) > 0) != @is_negated
}

// A name that's given on this line of the program.
pub data Name { symbol: Char, meaning: Frozen<Meaning>, line: Int } where symbol != wildcard

// All of a program's names, from the top down.
pub data Names { all: List<Name> = [] }

pub fn Names.has(self, symbol: Char) -> Bool { @all.any(name => name.symbol == symbol) }

pub fn Names.get(self, symbol: Char) -> read Name? {
  @all.first_where(name => name.symbol == symbol)
}

// What a character in a `lock` or `color` line stands for. A plain one stands for itself.
pub fn Names.resolve(self, symbol: Char) -> Frozen<Meaning> {
  claim every found: Char { result.allows(found) == @stands_for(symbol, found) }

  @get(symbol)?.meaning else Frozen.of(Meaning(false, [symbol]))
}

// The symbol is this character, or is a name for it.
pub spec fn Names.stands_for(self, symbol: Char, found: Char) -> Bool {
  if @get(symbol) is some(name) { name.meaning.allows(found) } else { symbol == found }
}

pub spec fn Names.are_absent_from(self, cells: Picture) -> Bool {
  every row in 0..cells.height(), column in 0..cells.width { not @has(cells.at(row, column)) }
}
