// Reads a rule's rows as pairs of pictures, with the before picture on the left of each.
import ../names { Names }
import ../rule { Drawing, Pair }
import ./blame
import ./keywords { arrow }
import ./outline { Line }
import ./pictures { parse_picture }

// Blank lines separate a rule's pairs.
pub fn parse_drawings(lines: [read Line], names: Names) -> List<Drawing> {
  var drawings = List<Drawing>(), from = 0
  for to in 1..=lines.size {
    if to == lines.size or lines[to].blank_above is not none {
      drawings.push(parse_drawing(lines[from..to], names))
      from = to
    }
  }

  drawings
}

// The line is these two rows with an arrow between them, or with no arrow at all.
spec fn draws(line: Line, before: [Char], after: [Char]) -> Bool {
  words = line.text.words().list()
  (if words.has(arrow) { words.size == 3 and words[1] == arrow } else { words.size == 2 })
    and before == words[0].char_list()
    and after == words[words.size - 1].char_list()
}

fn parse_drawing(lines: [read Line], names: Names) -> Drawing {
  // The pictures are as they were drawn, and an arrow with one picture isn't taken for the other.
  claim if succeeds {
    result.pair.before.height() == lines.size and every at, line in lines {
      draws(line, result.pair.before.rows[at], result.pair.after.rows[at])
    }
  }

  var has_arrow = false
  for line in lines {
    if not parse_pair_row(line).has_arrow { continue }
    if has_arrow {
      fail line.mistake(
        "a pair of pictures has just one '{arrow}'. To begin another pair, leave a blank line"
      )
    }

    has_arrow = true
  }

  top = lines[0]
  if not has_arrow {
    fail top.mistake("put '{arrow}' between the two pictures, on one of their rows")
  }

  before = parse_picture(lines, line => parse_pair_row(line).before)
  after = parse_picture(lines, line => parse_pair_row(line).after)
  if not before.is_same_size(after) {
    fail top.mistake(
      "the before picture is {before.width} wide, but the after picture is {after.width} wide"
    )
  }

  unmatched = names.all.map(name => name.symbol).filter(symbol => before.find(symbol) is none)
  for at, row in after.rows {
    if row.first_where(symbol => unmatched.has(symbol)) is some(symbol) {
      fail lines[at].mistake(
        "the name '{symbol}' isn't in this pair's before picture, so it has no character to write. Put it there too, or draw a plain character here"
      )
    }
  }

  Drawing { pair: Pair { before, after }, line: top.number }
}

type PairRow { before: Text, after: Text, has_arrow: Bool }

fn parse_pair_row(line: Line) -> PairRow {
  if blame.pair_row_mistake(line) is some(mistake) { fail mistake }

  match line.text.words().list() {
    [before, after] => PairRow { before, after, has_arrow: false }
    [before, middle, after] if middle == arrow => PairRow { before, after, has_arrow: true }
    else => fail line.mistake(
      "draw the before and after pictures side by side, with spaces only between them, as in 'o. {arrow} .o'"
    )
  }
}
