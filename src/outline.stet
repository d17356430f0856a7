// The first half of reading a program: drops comments, and nests lines by their indentation.
import unicode

const byte_order_mark = "\u{feff}"

pub data Mistake { line: Int, message: Text }

// A line, with the lines that are indented under it.
pub data Block {
  line: Int,
  text: Text,
  follows_blank: Bool,
  touches_comment: Bool,  // It had a comment with no space or tab before it.
  children: List<Block> = [],
}

pub fn Block.mistake(self, message: Str) -> Mistake { Mistake { line: @line, message } }

// A line that doesn't line up with any earlier one, and the outline as far as that line.
pub data Stray { line: Int, above: List<Block> }

type Line { indent: Text, block: Block }

pub fn read_blocks(source: Str) -> List<Block> {
  // Some editors save ñ as an n and a tilde, which would take two cells.
  var lines = read_lines(unicode.nfc(source.trim_prefix(byte_order_mark)))
  blocks = take_blocks(edit lines)
  if lines.first() is some(stray) { fail Stray { line: stray.block.line, above: blocks } }
  blocks
}

fn read_lines(source: Str) -> Deque<Line> {
  var lines = Deque<Line>(), follows_blank = false
  for index, whole in source.lines() {
    (code, comment) = whole.cut(';')
    if whole.is_blank() { follows_blank = true }
    if code.is_blank() { continue }

    block = Block {
      line: index + 1,
      text: code.words().list().join(" "),
      follows_blank,
      touches_comment: comment is not none and not (code.ends_with(" ") or code.ends_with("\t")),
    }

    if block.text.chars.first_where(symbol => is_invisible(symbol)) is some(symbol) {
      fail block.mistake(
        "there's an invisible character here (U+{Int(symbol).hex(4).upper_ascii()}). Type the line again"
      )
    }

    lines.push_back(Line { indent: code[..code.size - code.trim_start().size], block })
    follows_blank = false
  }

  lines
}

fn is_invisible(symbol: Char) -> Bool {
  not unicode.is_printable(symbol) or unicode.is_default_ignorable(symbol)
}

// Takes the next line and those that line up with it, along with all that's under them.
fn take_blocks(edit lines: Deque<Line>) -> List<Block> {
  indent = lines.first()?.indent else return []
  var blocks = List<Block>()
  while lines.first()?.indent == indent and lines.pop_front() is some(line) {
    has_children =
      lines.first() is some(next) and next.indent != indent and next.indent.starts_with(indent)
    blocks.push(Block {
      ..line.block,
      children: if has_children { take_blocks(edit lines) } else { [] },
    })
  }

  blocks
}
