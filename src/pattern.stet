// A pair of pictures with its names looked up, so that a search never has to. It doesn't keep
// what the names were called, so two pairs are identical just when their patterns are equal.
import ./names { Meaning, Name, Names }
import ./picture { Picture, Place, wildcard }

// What a picture has in one cell.
pub type Slot = wildcard | plain(Char) | name(Frozen<Binding>)

// A name takes its character from the first place where it is in the before picture.
pub data Binding { meaning: Frozen<Meaning>, source: Place }

pub data Cell { wanted: Slot, written: Slot }

pub data Pattern { rows: List<List<Cell>> }

pub spec fn Slot.is_for(self, symbol: Char, before: Picture, names: Names) -> Bool {
  match self {
    :wildcard => symbol == wildcard
    :plain(own) => own == symbol and symbol != wildcard and not names.has(symbol)
    :name(binding) => names.get(symbol) is some(name)
      and name.meaning == binding.meaning
      and before.find(symbol) == binding.source
  }
}

pub spec fn Pattern.is_for(self, before: Picture, after: Picture, names: Names) -> Bool {
  after.is_same_size(before)
    and @rows.size == before.height()
    and every row in @rows { row.size == before.width }
    and every row in 0..before.height(), column in 0..before.width {
      cell = @rows[row][column]
      cell.wanted.is_for(before.at(row, column), before, names)
        and cell.written.is_for(after.at(row, column), before, names)
    }
}

pub fn Pattern.new(before: Picture, after: Picture, names: Names) -> Pattern {
  require before.is_same_size(after)
  claim result.is_for(before, after, names)

  bindings = names.all.map(name => bind(name, before))
  rows = List.filled_by(before.height(), row => List.filled_by(before.width, column => Cell {
    wanted: slot_for(before.at(row, column), names, bindings),
    written: slot_for(after.at(row, column), names, bindings),
  }))

  Pattern { rows }
}

fn bind(name: Name, before: Picture) -> Frozen<Binding>? {
  Frozen.of(Binding { meaning: name.meaning, source: try before.find(name.symbol) })
}

fn slot_for(symbol: Char, names: Names, bindings: [Frozen<Binding>?]) -> Slot {
  if symbol == wildcard { return :wildcard }
  at = names.all.find_where(name => name.symbol == symbol) else return :plain(symbol)
  :name(bindings[at] else panic("a name in an after picture is in its before picture"))
}

// The character that this slot gives when its pattern lies at this corner, or else the wildcard.
pub fn Slot.symbol(self, cells: Picture, top: Int, left: Int) -> Char {
  match self {
    :wildcard => wildcard
    :plain(symbol) => symbol
    :name(binding) => cells.at_wrapped(top + binding.source.row, left + binding.source.column)
  }
}

pub fn Slot.accepts(self, found: Char, cells: Picture, top: Int, left: Int) -> Bool {
  match self {
    :wildcard => true
    :plain(symbol) => symbol == found
    :name(binding) => binding.meaning.allows(found) and found == @symbol(cells, top, left)
  }
}
