// Chooses which line to blame when the rows of a grid, a lock or a rule are badly laid out. One
// slip there often looks like another: a `wrap` among a rule's rows can make them seem crooked, and
// so can a picture that's drawn as spaces. `likeliest_mistake` ranks the causes, and the functions
// that call it only gather the lines to suspect.
import ./keywords { Keyword, arrow }
import ./outline { Block, Comment, Line, Mistake, Stray }
import ./rule_line { parse_rule_line }

// The lines after a heading, by what they may be blamed for.
type Suspects {
  // These are taken for rows, so nothing may come between them.
  rows: [read Line] = [],
  // A missing picture in one of these may be why the rows are crooked.
  pushed_in: [read Line] = [],
  // All of the lines under the heading, if they don't line up.
  crooked: [read Line] = [],
  // This may have cut a rule off from its rows.
  ending: Ending? = none,
}

// The line that ended a heading's block, and the one after that.
type Ending { line: read Line, next: read Line }

fn likeliest_mistake(heading: Line, suspects: Suspects) -> Mistake? {
  orphan = first_orphan(suspects.rows)
  if heading.keyword() != :rule {
    return orphan?.switched_off_heading() else blank_row(suspects.rows)
  }

  // A `wrap` or a `let` isn't a picture, so a switched-off heading didn't leave it behind.
  if orphan is some(found) and wrap_or_let(found.row) is some(mistake) { return mistake }

  orphan?.switched_off_heading()
    else top_mistake(suspects.pushed_in, pair_row_mistake)
    else top_mistake(suspects.crooked, wrap_or_let)
    else suspects.ending?.splitting_wrap(heading)
}

// Why this line of a rule isn't a row of two pictures. A semicolon goes first, since it may be why
// a picture seems to be missing.
pub fn pair_row_mistake(line: Line) -> Mistake? {
  semicolon(line) else missing_picture(line) else wrap_or_let(line)
}

// The rows of a grid, a lock or a rule, which have to line up and have nothing between them.
pub fn rows_under(block: Block) -> List<read Line> {
  claim if succeeds {
    result.size == block.children.size
      and every at, child in block.children { result[at].text == child.line.text }
  }

  heading = block.line
  if block.children.is_empty() {
    fail heading.mistake("'{heading.first_word()}' needs a picture under it, indented")
  }

  if block.children.find_where(row => not row.children.is_empty()) is some(last_straight) {
    lines = block.lines_under()
    first_crooked = last_straight + 1
    suspects = crooked_suspects(lines, lines[..=first_crooked], none)
    fail likeliest_mistake(heading, suspects) else lines[first_crooked].mistake(
      "the rows of a picture have to line up. Draw an empty cell as '.', and not as a space"
    )
  }

  var rows = List<read Line>()
  for child in block.children { rows.push(child.line) }
  if likeliest_mistake(heading, Suspects { rows }) is some(mistake) { fail mistake }
  rows
}

pub fn stray_mistake(stray: Stray) -> Mistake {
  if trailing_heading(stray.above) is some(block) {
    lines = stray.lines_under(block)
    ending = stray.below.first().map(next => Ending { line: stray.line, next })

    // It may be the top rows that are too far in, since they set the indentation for the rest.
    suspects = crooked_suspects(lines, lines[..block.children.size], ending)
    if likeliest_mistake(block.line, suspects) is some(mistake) { return mistake }
  }

  stray.line.mistake(
    "this line doesn't line up with the ones above it. Check the spaces and tabs at its start"
  )
}

// None of these blocks has taken the rows of a rule in the one above it.
pub fn expect_no_split_rules(blocks: [Block]) {
  for at, block in blocks {
    child = block.children.first() else continue
    above = trailing_heading(blocks[..at]) else continue
    suspects = Suspects { ending: Ending { line: block.line, next: child.line } }
    if likeliest_mistake(above.line, suspects) is some(mistake) { fail mistake }
  }
}

fn crooked_suspects(lines: [read Line], pushed_in: [read Line], ending: Ending?) -> Suspects {
  // A line that begins with a keyword was more likely indented by mistake than drawn as a row.
  end = lines.find_where(line => line.keyword() is not none) else lines.size
  Suspects { rows: lines[..end], pushed_in, crooked: lines, ending }
}

// The grid, lock or rule that these blocks end with, if they end with one.
fn trailing_heading(blocks: [Block]) -> read Block? {
  last = try blocks.last()
  if last.line.keyword()?.has_rows == true { last } else { trailing_heading(last.children) }
}

// A row that would join those above it, because its own heading is switched off.
type Orphan { row: read Line, heading: read Comment }

fn first_orphan(rows: [read Line]) -> Orphan? {
  for at in 1..rows.size {
    heading = rows[at].comments_above.first_where(comment => is_heading(comment)) else continue
    return Orphan { row: rows[at], heading }
  }

  none
}

// Switched on, it would be a correct line, of a kind that has pictures under it.
fn is_heading(comment: Comment) -> Bool {
  keyword = Keyword.at_start(comment.text) else return false
  if keyword != :rule { return keyword.has_rows and comment.text == keyword.name }
  _ = parse_rule_line(comment.text, comment.number) catch _ { return false }
  not comment.text.chars.any(symbol => outline.is_invisible(symbol))
}

fn Orphan.switched_off_heading(self) -> Mistake {
  Mistake {
    line: @heading.number,
    message: "this heading is switched off, but line {@row.number} isn't, and would join the pictures above. Comment out its pictures too, or remove the heading",
  }
}

fn blank_row(rows: [read Line]) -> Mistake? {
  for at in 1..rows.size {
    line = rows[at].blank_above else continue
    return Mistake {
      line,
      message: "this line is blank, but it's between the rows of a picture. Remove it, or draw empty cells as '.'",
    }
  }

  none
}

pub fn semicolon(row: Line) -> Mistake? {
  if not row.touches_comment { return none }
  row.mistake(
    "a picture can't have a semicolon in it. Choose another character, or put a space before it to begin a comment"
  )
}

fn missing_picture(row: Line) -> Mistake? {
  side = match row.text.words().list() {
    [_, second] if second == arrow => "after"
    [first, _] if first == arrow => "before"
    else => return none
  }

  row.mistake(
    "this row of the {side} picture is missing. Draw an empty cell as '.', and not as a space"
  )
}

fn wrap_or_let(line: Line) -> Mistake? {
  match line.keyword() {
    some(:wrap) if line.after_keyword() is none => line.mistake(
      "'wrap' can't be inside a rule. Move it to the left edge. If it's a picture's row, draw the other picture beside it"
    )
    some(:let) if line.text.contains(" = ") =>
      line.mistake("'let' can't be inside a rule. Move it to the left edge")
    else => none
  }
}

// A `wrap` that's no further in than a rule ends it, and takes the rows that come next.
fn Ending.splitting_wrap(self, heading: Line) -> Mistake? {
  if @line.text != Keyword.wrap.name { return none }
  if @next.keyword() is not none or not @next.is_further_in(heading) { return none }
  @line.mistake(
    "'wrap' can't come between a rule and its pictures. Move it to the left edge, at the top of the program"
  )
}

fn top_mistake(lines: [read Line], mistake_in: fn(Line) -> Mistake?) -> Mistake? {
  for line in lines {
    if mistake_in(line) is some(mistake) { return mistake }
  }

  none
}
