// The first step in reading a program: sets comments aside, and nests lines by their indentation.
import unicode
import ./keywords { Keyword }

const byte_order_mark = "\u{feff}"
const comment_lead = ascii_set("; \t")

pub data Mistake { line: Int, message: Text }

// A line of code, without its comment. Its text has a single space between words.
pub data Line {
  number: Int,
  indent: Text,
  text: Text,
  blank_above: Int?,              // The first blank line since the last line of code.
  comments_above: List<Comment>,  // All of those since the last line of code.
  touches_comment: Bool,          // It had a comment with no space or tab before it.
}

// A line that's all comment. Its text is what it would say if it were switched on.
pub data Comment { number: Int, text: Text }

pub fn Line.mistake(self, message: Str) -> Mistake { Mistake { line: @number, message } }

pub fn Line.first_word(self) -> Str { keywords.first_word(@text) }

pub fn Line.keyword(self) -> Keyword? { Keyword.at_start(@text) }

pub fn Line.after_keyword(self) -> Str? { keywords.after_first_word(@text) }

pub fn Line.expect_keyword_alone(self) {
  if @after_keyword() is not none { fail @mistake("'{@first_word()}' goes on a line of its own") }
}

// Where tabs and spaces differ, there's no telling, so that counts as further in.
pub fn Line.is_further_in(self, other: Line) -> Bool { not other.indent.starts_with(@indent) }

// A line, with all that's indented under it.
pub data Block { line: Line, children: List<Block> }

// The lines under this one at any depth, from the top down.
pub fn Block.lines_under(self) -> List<read Line> {
  var lines = List<read Line>()
  for child in @children {
    lines.push(child.line)
    lines += child.lines_under()
  }

  lines
}

// A line that doesn't line up with any earlier one. The lines below it haven't been nested.
pub data Stray { above: List<Block>, line: Line, below: List<Line> }

// All the lines that were meant to be under a block that this one cut short.
pub fn Stray.lines_under(self, block: Block) -> List<read Line> {
  var rest: List<read Line> = [@line]
  for line in @below { rest.push(line) }
  end = rest.find_where(line => not line.is_further_in(block.line)) else rest.size
  block.lines_under() + rest[..end]
}

pub fn read_blocks(source: Str) -> List<Block> {
  // Some editors save ñ as an n and a tilde, which would take two cells.
  var lines = read_lines(unicode.nfc(source.trim_prefix(byte_order_mark)))
  blocks = take_blocks(edit lines)
  if lines.pop_front() is some(line) {
    fail Stray { above: blocks, line, below: lines.map(each => each) }
  }

  blocks
}

fn read_lines(source: Str) -> Deque<Line> {
  var lines = Deque<Line>(), blank_above: Int? = none, comments = List<Comment>()
  for index, whole in source.lines() {
    number = index + 1
    (code, comment) = whole.cut(';')
    if whole.is_blank() {
      if blank_above is none { blank_above = number }
      continue
    }

    if code.is_blank() {
      text = single_spaced(whole.trim_start_chars(comment_lead).cut(';').0)
      comments.push(Comment { number, text })
      continue
    }

    line = Line {
      number,
      indent: code[..code.size - code.trim_start().size],
      text: single_spaced(code),
      blank_above: blank_above.take(),
      comments_above: replace(edit comments, []),
      touches_comment: comment is not none and not (code.ends_with(" ") or code.ends_with("\t")),
    }

    if line.text.chars.first_where(symbol => is_invisible(symbol)) is some(symbol) {
      fail line.mistake(
        "there's an invisible character here (U+{Int(symbol).hex(4).upper_ascii()}). Type the line again"
      )
    }

    lines.push_back(line)
  }

  lines
}

fn single_spaced(code: Str) -> Text { code.words().list().join(" ") }

pub fn is_invisible(symbol: Char) -> Bool {
  not unicode.is_printable(symbol) or unicode.is_default_ignorable(symbol)
}

// Takes the next line and those that line up with it, along with all that's under them.
fn take_blocks(edit lines: Deque<Line>) -> List<Block> {
  indent = lines.first()?.indent else return []
  var blocks = List<Block>()
  while lines.first()?.indent == indent and lines.pop_front() is some(line) {
    has_children =
      lines.first() is some(next) and next.indent != indent and next.indent.starts_with(indent)
    blocks.push(Block { line, children: if has_children { take_blocks(edit lines) } else { [] } })
  }

  blocks
}
