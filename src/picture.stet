// A rectangle of characters. The grid is one, and so is each half of a rule.

// In a before picture this matches any character. In an after picture it leaves the cell alone.
pub const wildcard: Char = '?'

pub data Place { row: Size, column: Size }

pub type Picture { pub readonly width: Size, pub readonly rows: List<List<Char>> }
  claim @width > 0 and @rows.size > 0
  claim every row in @rows { row.size == @width }

// Returns none unless the rows make a rectangle with at least one cell.
pub fn Picture.of(take rows: List<List<Char>>) -> Picture? {
  width = (try rows.first()).size
  if width == 0 or rows.any(row => row.size != width) { return none }
  Picture { width, rows }
}

pub fn Picture.filled(height: Size, width: Size, symbol: Char) -> Picture {
  require height > 0 and width > 0

  Picture { width, rows: List.filled(height, List.filled(width, symbol)) }
}

pub fn Picture.filled_by(height: Size, width: Size, symbol_at: fn(Int, Int) -> Char) -> Picture {
  require height > 0 and width > 0

  rows = List.filled_by(height, row => List.filled_by(width, column => symbol_at(row, column)))
  Picture { width, rows }
}

pub fn Picture.height(self) -> Size { @rows.size }

pub fn Picture.has(self, row: Int, column: Int) -> Bool {
  0 <= row < @height() and 0 <= column < @width
}

pub fn Picture.is_same_size(self, other: Picture) -> Bool {
  @width == other.width and @height() == other.height()
}

pub fn Picture.at(self, row: Int, column: Int) -> Char {
  require @has(row, column)

  @rows[row][column]
}

// Where a row and a column come to, if they carry on from the opposite edge when they run over one.
pub fn Picture.wrapped(self, row: Int, column: Int) -> Place {
  claim result.row == modulo(row, @height()) and result.column == modulo(column, @width)

  Place { row: wrap(row, @height()), column: wrap(column, @width) }
}

// Most proofs need only these two facts about a remainder, and dividing would slow their search.
pub spec fn modulo(index: Int, size: Int) -> Int {
  opaque

  require size > 0
  claim 0 <= result < size
  claim if 0 <= index < 2 * size {
    result == if index < size { index } else { index - size }
  }

  index.floor_mod(size)
}

fn wrap(index: Int, size: Size) -> Size {
  proved require size > 0
  claim result == modulo(index, size)

  // Most cells are inside the edges, and dividing is slow.
  if 0 <= index < size { index } else { index.floor_mod(size) }
}

pub fn Picture.at_wrapped(self, row: Int, column: Int) -> Char {
  claim result == @at(modulo(row, @height()), modulo(column, @width))

  // Wrapping by each list's own size spares a search the tests that its indexes are in range.
  symbols = @rows[wrap(row, @rows.size)]
  symbols[wrap(column, symbols.size)]
}

// The first place that has this character, in reading order.
pub fn Picture.find(self, symbol: Char) -> Place? {
  claim if result is some(place) {
    @has(place.row, place.column) and @at(place.row, place.column) == symbol
  }

  claim every row in 0..@height(), column in 0..@width {
    if @at(row, column) == symbol {
      result is some(place) and (place.row, place.column) <= (row, column)
    }
  }

  for row, symbols in @rows {
    if symbols.find(symbol) is some(column) { return Place { row, column } }
  }

  none
}

pub fn Picture.put(edit self, row: Int, column: Int, symbol: Char) {
  require @has(row, column)

  @rows[row][column] = symbol
}

// A quarter turn clockwise: the left column, read upward, becomes the top row.
pub fn Picture.turned(self) -> Picture {
  claim result.width == @height() and result.height() == @width
  claim every row in 0..@width, column in 0..@height() {
    result.at(row, column) == @at(@height() - 1 - column, row)
  }

  Picture.filled_by(@width, @height(), (row, column) => @at(@height() - 1 - column, row))
}

// Swaps left and right.
pub fn Picture.mirrored(self) -> Picture {
  claim result.is_same_size(self)
  claim every row in 0..@height(), column in 0..@width {
    result.at(row, column) == @at(row, @width - 1 - column)
  }

  Picture { width: @width, rows: @rows.map(row => row.reversed()) }
}

pub fn Picture.lines(self) -> List<Text> {
  @rows.map(row => {
    var line = ""
    for symbol in row { line.push_char(symbol) }
    line
  })
}
