// Reads rows of characters as a picture, and reads the starting grid.
import unicode
import ../names { Names }
import ../picture { Picture, wildcard }
import ./blame { rows_under }
import ./lets
import ./outline { Block, Line, Mistake }

// `part` picks this picture's half of a line, where the line has two.
pub fn parse_picture(lines: [read Line], part: fn(Line) -> Text fails Mistake) -> Picture {
  claim if succeeds {
    result.height() == lines.size and every at, line in lines {
      part(line) returns text and result.rows[at] == text.char_list()
    }
  }

  var rows = List<List<Char>>()
  for done, line in lines {
    invariant rows.size == done and every at in 0..done {
      part(lines[at]) returns text and rows[at] == text.char_list()
    }

    if blame.semicolon(line) is some(mistake) { fail mistake }

    row = part(line).char_list()
    if row.has(' ') {
      fail line.mistake("a picture can't have spaces in it. Draw an empty cell as '.'")
    }

    if row.first_where(symbol => unicode.char_width(symbol) != 1) is some(symbol) {
      fail line.mistake("'{symbol}' isn't one cell wide. Choose another character")
    }

    if rows.first() is some(top) and top.size != row.size {
      fail line.mistake(
        "this row is {row.size} wide, but the top row of its picture is {top.size} wide"
      )
    }

    rows.push(row)
  }

  Picture.of(rows) else panic("there's at least one row, and all are equally wide")
}

pub fn parse_grid(block: Block, names: Names) -> Picture {
  claim if succeeds { names.are_absent_from(result) }

  block.line.expect_keyword_alone()
  cells = parse_picture(rows_under(block), grid_row)
  lets.expect_no_names(cells, names)
  cells
}

fn grid_row(line: Line) -> Text {
  if line.text.chars.has(wildcard) {
    fail line.mistake("'{wildcard}' is only for rules, so it can't be in the grid")
  }

  line.text
}
