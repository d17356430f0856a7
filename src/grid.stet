// The picture that rules rewrite, with the cells that they have to leave alone.
import ./picture { Picture, wildcard }

// Marks a locked cell in a picture of the locks.
pub const locked: Char = 'x'
pub const free: Char = '.'

pub type Grid {
  pub readonly cells: Picture,
  pub readonly start: Frozen<Picture>,
  pub readonly locks: Frozen<Picture>,
  pub readonly wraps: Bool,  // Its opposite edges join.
}
  claim @cells.is_same_size(@start.value) and @cells.is_same_size(@locks.value)
  // A name copies whatever a cell holds, and a wildcard would be taken for no write at all.
  claim every row in @cells.rows { not row.has(wildcard) }
  // Locked cells never change.
  claim every row in 0..@cells.height(), column in 0..@cells.width {
    if @locks.at(row, column) == locked { @cells.at(row, column) == @start.at(row, column) }
  }

pub fn Grid.new(start: Picture, locks: Picture, wraps: Bool = false) -> Grid {
  require start.is_same_size(locks)
  require start.rows.all(row => not row.has(wildcard))
  claim result.cells == start and result.start.value == start and result.locks.value == locks
  claim result.wraps == wraps

  Grid { cells: start, start: Frozen.of(start), locks: Frozen.of(locks), wraps }
}

// A grid's setup is all that a run never changes: its start, its locks and whether its edges join.
pub spec fn Grid.has_same_setup(self, other: Grid) -> Bool {
  @start == other.start and @locks == other.locks and @wraps == other.wraps
}

pub fn Grid.can_hold(self, row: Int, column: Int, symbol: Char) -> Bool {
  require @cells.has(row, column)

  @locks.at(row, column) != locked or @cells.at(row, column) == symbol
}

// Copies a sheet of the same size onto the grid. Its wildcards are transparent.
pub fn Grid.cover(edit self, sheet: Picture) {
  require sheet.is_same_size(@cells)
  proved require every row in 0..sheet.height(), column in 0..sheet.width {
    sheet.at(row, column) == wildcard or @can_hold(row, column, sheet.at(row, column))
  }

  claim @has_same_setup(old self)
  claim every row in 0..sheet.height(), column in 0..sheet.width {
    symbol = sheet.at(row, column)
    @cells.at(row, column) == if symbol == wildcard { (old @cells).at(row, column) } else { symbol }
  }

  @cells = Picture.filled_by(sheet.height(), sheet.width, (row, column) => {
    symbol = sheet.at(row, column)
    if symbol == wildcard { @cells.at(row, column) } else { symbol }
  })
}
