// The first half of reading a program: sets comments aside, and nests lines by their indentation.
import unicode
import ./keywords { Keyword }

const byte_order_mark = "\u{feff}"
const comment_lead = ascii_set("; \t")

pub data Mistake { line: Int, message: Text }

// A line, with the lines that are indented under it.
pub data Block {
  line: Int,
  text: Text,
  indent: Text = "",
  blank_above: Int? = none,  // The first blank line since the last line of code.
  // The comment lines since the last line of code, each as it would read if it were switched on.
  comments_above: List<Block> = [],
  touches_comment: Bool = false,  // It had a comment with no space or tab before it.
  children: List<Block> = [],
}

pub fn Block.mistake(self, message: Str) -> Mistake { Mistake { line: @line, message } }

pub fn Block.first_word(self) -> Str { keywords.first_word(@text) }

pub fn Block.keyword(self) -> Keyword? { Keyword.at_start(@text) }

pub fn Block.after_keyword(self) -> Str? { keywords.after_first_word(@text) }

// Where tabs and spaces differ, there's no telling, so that counts as further in.
pub fn Block.is_further_in(self, other: Block) -> Bool { not other.indent.starts_with(@indent) }

// The lines under this one at any depth, from the top down, with nothing left under them.
pub fn Block.lines_under(self) -> List<Block> {
  var lines = List<Block>()
  for child in @children {
    lines.push(Block { ..child, children: [] })
    lines += child.lines_under()
  }

  lines
}

// A line that doesn't line up with any earlier one, the outline as far as that line, and the lines
// from there on.
pub data Stray { line: Int, above: List<Block>, rest: List<Block> }

// All the lines that were meant to be under a block that this one cut short.
pub fn Stray.lines_under(self, block: Block) -> List<Block> {
  end = @rest.find_where(line => not line.is_further_in(block)) else @rest.size
  block.lines_under() + @rest[..end]
}

pub fn read_blocks(source: Str) -> List<Block> {
  // Some editors save ñ as an n and a tilde, which would take two cells.
  var lines = read_lines(unicode.nfc(source.trim_prefix(byte_order_mark)))
  blocks = take_blocks(edit lines)
  if lines.first() is some(stray) {
    fail Stray { line: stray.line, above: blocks, rest: lines.map(line => line) }
  }

  blocks
}

fn read_lines(source: Str) -> Deque<Block> {
  var lines = Deque<Block>(), blank_above: Int? = none, comments = List<Block>()
  for index, whole in source.lines() {
    line = index + 1
    (code, comment) = whole.cut(';')
    if whole.is_blank() {
      if blank_above is none { blank_above = line }
      continue
    }

    if code.is_blank() {
      text = single_spaced(whole.trim_start_chars(comment_lead).cut(';').0)
      comments.push(Block { line, text })
      continue
    }

    block = Block {
      line,
      indent: code[..code.size - code.trim_start().size],
      text: single_spaced(code),
      blank_above: blank_above.take(),
      comments_above: replace(edit comments, []),
      touches_comment: comment is not none and not (code.ends_with(" ") or code.ends_with("\t")),
    }

    if block.text.chars.first_where(symbol => is_invisible(symbol)) is some(symbol) {
      fail block.mistake(
        "there's an invisible character here (U+{Int(symbol).hex(4).upper_ascii()}). Type the line again"
      )
    }

    lines.push_back(block)
  }

  lines
}

fn single_spaced(code: Str) -> Text { code.words().list().join(" ") }

pub fn is_invisible(symbol: Char) -> Bool {
  not unicode.is_printable(symbol) or unicode.is_default_ignorable(symbol)
}

// Takes the next line and those that line up with it, along with all that's under them.
fn take_blocks(edit lines: Deque<Block>) -> List<Block> {
  indent = lines.first()?.indent else return []
  var blocks = List<Block>()
  while lines.first()?.indent == indent and lines.pop_front() is some(line) {
    has_children =
      lines.first() is some(next) and next.indent != indent and next.indent.starts_with(indent)
    blocks.push(Block { ..line, children: if has_children { take_blocks(edit lines) } else { [] } })
  }

  blocks
}
