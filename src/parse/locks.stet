// Reads a program's `lock` lines, which list characters or have a picture under them.
import ../grid
import ../names { Meaning, Names }
import ../picture { Picture }
import ../program { Program }
import ./blame { rows_under }
import ./outline { Block, Line }
import ./pictures { parse_picture }

// The block lists this cell's character or a name for it, or its picture has an x there.
spec fn asks_to_lock(block: Block, names: Names, cells: Picture, row: Int, column: Int) -> Bool {
  match block.line.after_keyword() {
    some(listed) => cells.has(row, column) and any symbol in listed.char_list() {
      symbol != ' ' and names.stands_for(symbol, cells.at(row, column))
    }
    none => block.children.get(row) is some(child)
      and child.line.text.char_list().get(column) == grid.locked
  }
}

pub spec fn has_locks(program: Program, blocks: [Block]) -> Bool {
  start = program.grid
  every row in 0..start.cells.height(), column in 0..start.cells.width {
    (start.locks.at(row, column) == grid.locked)
      == any block in blocks { asks_to_lock(block, program.names, start.cells, row, column) }
  }
}

pub fn parse_locks(blocks: [Block], names: Names, cells: Picture) -> Picture {
  claim if succeeds {
    result.is_same_size(cells) and every row in 0..cells.height(), column in 0..cells.width {
      (result.at(row, column) == grid.locked)
        == any block in blocks { asks_to_lock(block, names, cells, row, column) }
    }
  }

  var masks = List<Picture>()
  for block in blocks { masks.push(parse_lock(block, names, cells)) }
  locks_where(cells, (row, column) => masks.any(mask => mask.at(row, column) == grid.locked))
}

fn parse_lock(block: Block, names: Names, cells: Picture) -> Picture {
  claim if succeeds {
    result.is_same_size(cells) and every row in 0..cells.height(), column in 0..cells.width {
      (result.at(row, column) == grid.locked) == asks_to_lock(block, names, cells, row, column)
    }
  }

  listed = block.line.after_keyword() else return parse_lock_picture(block, cells)
  if not block.children.is_empty() {
    fail block.line.mistake("'lock' takes characters after it or a picture under it, but not both")
  }

  symbols = listed.char_list()
  var meanings = List<Frozen<Meaning>>()
  for at, symbol in symbols {
    invariant every found: Char {
      meanings.any(each => each.allows(found))
        == any done in symbols[..at] { done != ' ' and names.stands_for(done, found) }
    }

    if symbol == ' ' { continue }

    meaning = names.resolve(symbol)
    if not cells.rows.any(row => row.any(cell => meaning.allows(cell))) {
      fail block.line.mistake(
        if names.has(symbol) {
          "none of the characters of '{symbol}' is in the starting grid to lock. Change its 'let', or leave it out here"
        } else {
          "there's no '{symbol}' in the starting grid to lock"
        }
      )
    }

    meanings.push(meaning)
  }

  locks_where(cells, (row, column) => meanings.any(each => each.allows(cells.at(row, column))))
}

fn parse_lock_picture(block: Block, cells: Picture) -> Picture {
  claim if succeeds {
    result.is_same_size(cells)
      and result.height() == block.children.size
      and every at, child in block.children { result.rows[at] == child.line.text.char_list() }
  }

  mask = parse_picture(rows_under(block), lock_row)
  if not mask.is_same_size(cells) {
    fail block.line.mistake(
      "this picture is {describe_size(mask)}, but the grid is {describe_size(cells)}"
    )
  }

  mask
}

fn lock_row(line: Line) -> Text {
  claim if succeeds { result == line.text }

  if line.text.chars.any(symbol => symbol != grid.locked and symbol != grid.free) {
    fail line.mistake(
      "under 'lock', draw '{grid.locked}' for a locked cell and '{grid.free}' for a free one"
    )
  }

  line.text
}

fn locks_where(cells: Picture, is_locked: fn(Int, Int) -> Bool) -> Picture {
  Picture.filled_by(cells.height(), cells.width, (row, column) => {
    if is_locked(row, column) { grid.locked } else { grid.free }
  })
}

fn describe_size(drawn: Picture) -> Text { "{drawn.width} wide and {drawn.height()} tall" }
