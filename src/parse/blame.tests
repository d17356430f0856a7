import ../parse { expect_mistake, parse, reading }
import ../rule { Pair }
import ../sketches { sketch }

// Each is further in than a rule that's at the left edge, or that's indented by two spaces.
table Depth | indent: Str {
  shallow   | "   "
  usual     | "    "
  deep      | "      "
  mixed     | "  \t"
  tabs      | "\t\t"
}

test "a wrap or a let in a rule is blamed, however it and the rows are indented" (
  above: List<Depth>,
  own: Depth,
  below: List<Depth>,
  is_in_group: Bool,
) {
  misplaced = each("wrap", "wrap ; round", "let G = o")
  var lines: List<Text> = ["grid", " o."]
  lines += if is_in_group { ["repeat", "  rule r: once"] } else { ["rule r: once"] }
  for depth in above { lines += ["{depth.indent}o. -> .o", ""] }
  lines.push("{own.indent}{misplaced}")
  line = lines.size
  for depth in below { lines += ["{depth.indent}o. -> .o", ""] }
  expect_mistake(lines.join("\n"), line, "can't be inside a rule. Move it to the left edge")
}

test "a wrap that cuts a rule off from its pictures is blamed, though it's no further in" {
  words = "Move it to the left edge"
  expect_mistake(
    "grid\n o.\nrepeat\n  rule r: once\n{each("", " ", "  ")}wrap\n    o. -> .o",
    5,
    words,
  )
  expect_mistake("grid\n o.\nrule r: once\nwrap\n  o. -> .o", 4, words)
}

test "a wrap after a rule isn't blamed for the rule's rows" {
  after = each("wrap", "grid\n wrap")
  expect_mistake("rule r: once\n   o -> .\n . o\n{after}", 3, "doesn't line up")
  expect_mistake("rule r: once\n o -> .\n   . o\n{after}", 3, "have to line up")
  expect_mistake("rule r: once\n{after}", 1, "needs a picture")
  expect_mistake(" rule r: once\n  o -> .\n{after}", 3, "doesn't line up")
}

test "in a rule whose rows line up, a wrap only jumps ahead from under a switched-off heading" {
  expect_mistake("rule r: once\n o ->\n wrap", 2, "after picture is missing")
  expect_mistake("rule r: once\n o ->\n;lock\n wrap", 4, "can't be inside a rule")
  expect_mistake("rule r: once\n wrap\n;lock\n o -> .", 3, "switched off")
}

test "a before picture that's drawn as spaces is missing, though its row is out of line" {
  expect_mistake("rule r: once\n   -> o\n o    .", 2, "before picture is missing")
  expect_mistake("rule r: once\n o    .\n   -> o", 3, "before picture is missing")
  expect_mistake("rule r: once\n o ->\n   -> o", 2, "after picture is missing")
}

test "a missing picture isn't blamed for rows that went crooked above it, but a wrap is" {
  (rows, words) = each((" o -> .\n  . o", "have to line up"), ("  o -> .\n . o", "doesn't line up"))
  expect_mistake("rule r: once\n{rows}\n o ->", 3, words)
  expect_mistake("rule r: once\n{rows}\n o ->\n wrap", 5, "can't be inside a rule")
}

test "other lines that are out of line are told so" {
  expect_mistake("rule r: once\n o -> .\n      o", 3, "rows of a picture have to line up")
  expect_mistake("rule r: once\n   o -> .\n . o", 3, "doesn't line up with the ones above")
  expect_mistake("grid\n ab\n  -> o", 3, "rows of a picture have to line up")
  expect_mistake("grid\n  -> o\n ab", 3, "doesn't line up with the ones above")
}

// The ways to draw an arrow with one picture.
table HalfRow  | text: Str   | missing: Str {
  no_after     | "ab ->"     | "after"
  blank_after  | "ab\t->   " | "after"
  two_arrows   | "-> ->"     | "after"
  no_before    | "-> cd"     | "before"
  blank_before | "   -> cd"  | "before"
}

// A row that's none is drawn in full.
data PairPlan { above: List<HalfRow?>, arrow_row: HalfRow?, below: List<HalfRow?> }

test "any rule is told its top missing picture, until all are drawn" (
  first: PairPlan,
  rest: List<PairPlan>,
  is_in_group: Bool,
) {
  var lines: List<Text> = ["grid", " ab"], repairs = List<(Int, HalfRow, Text)>()
  lines += if is_in_group { ["repeat", " rule r: once"] } else { ["rule r: once"] }
  for pair in [first] + rest.first_items(2) {
    for at, row in pair.above + [pair.arrow_row] + pair.below {
      whole = if at == pair.above.size { "ab -> cd" } else { "ab    cd" }
      lines.push("  {row?.text else whole}")
      if row is some(half) { repairs.push((lines.size, half, "  {whole}")) }
    }

    lines.push("")
  }

  for (line, half, whole) in repairs {
    expect_mistake(lines.join("\n"), line, "this row of the {half.missing} picture is missing")
    lines[line - 1] = whole
  }

  pair = parse(lines.join("\n")).rules()[0].variants[0].pair
  height = first.above.size + 1 + first.below.size
  expect pair == Pair { before: sketch("ab ".repeat(height)), after: sketch("cd ".repeat(height)) }
}

test "a semicolon is reported ahead of a missing picture, even in a row that's out of line" {
  expect_mistake("rule r: once\n o ->;", 2, "semicolon")
  expect_mistake("rule r: once\n   -> o;\n o    .", 2, "semicolon")
  expect_mistake("rule r: once\n o    .\n   -> o;", 3, "semicolon")
  expect_mistake("rule r: once\n o -> ;", 2, "after picture is missing")
}

// A program with every kind of line, and whether each is a row of a picture.
const line_kinds: List<(Text, Bool)> = [
  ("grid", false),
  ("  #ñ. ", true),
  ("  #..\t", true),
  ("lock # ñ", false),
  ("lock", false),
  ("\t..x \u{c}", true),
  ("\t...", true),
  ("color red ñ", false),
  ("wrap", false),
  ("let G H = not o ñ", false),
  ("rule wink: once", false),
  ("  ñ. -> ñ-", true),
  ("repeat 10", false),
  ("  first", false),
  ("    random", false),
  ("      rule fall: everywhere, mirror", false),
  ("        ñ?\t.?", true),
  ("        ?. -> ?ñ", true),
  ("", false),
  ("        -> -> <-", true),
]

// That program, with this text in place of one of its lines.
fn with_line(at: Int, text: Str) -> Text {
  var lines = line_kinds.map(kind => kind.0)
  lines[at] = text
  lines.join("\n")
}

fn would_be_heading(note: Str) -> Bool {
  line = note.trim_start_chars(ascii_set("; \t"))
  if line.cut(';').0.trim() is "grid" | "lock" { return true }
  program = parse("grid\n a\n{line}\n a -> b") catch _ { return false }
  program.rules().size == 1
}

test "a semicolon anywhere begins a comment, unless it would cut a row short" (note: Text) {
  expect reading(with_line(0, "grid")) is :accepted(_)

  rest = note.replace("\n", ";")
  plain_comment = if would_be_heading(rest) { ";lock" } else { ";" }
  for at, (line, is_row) in line_kinds {
    var kept = ""
    for symbol in line.chars {
      kept.push_char(symbol)
      source = with_line(at, "{kept};{rest}")
      if is_row and symbol is not ' ' | '\t' {
        expect_mistake(source, at + 1, "semicolon")
      } else {
        // A line that's all comment isn't a blank line, which would end a pair.
        without_note = with_line(at, if kept.is_blank() { plain_comment } else { kept })
        expect reading(source) == reading(without_note)
      }
    }
  }
}

table Remark     | text: Str                          | is_heading: Bool {
  nothing        | ""                                 | false
  grid           | "grid"                             | true
  lock           | "lock \t"                          | true
  noted_lock     | "lock;the walls"                   | true
  rule           | "rule rub out: once"               | true
  odd_rule       | "rule\tcaída :mirror,everywhere,"  | true
  noted_rule     | "rule r: once, rotate ; not\u{a0}" | true
  row            | "o -> ."                           | false
  listing_lock   | "lock #"                           | false
  about_grid     | "grid of sand"                     | false
  capital        | "Lock"                             | false
  group          | "repeat"                           | false
  wrap           | "wrap"                             | false
  proverb        | "rule of thumb: once is enough"    | false
  plural         | "rules r: once"                    | false
  no_name        | "rule : once"                      | false
  no_mode        | "rule r: rotate ; once"            | false
  two_modes      | "rule r: once, everywhere"         | false
  invisible      | "rule r\u{200b}: once"             | false
  second_comment | "was ;rule r: once"                | false
}

table Lead  | text: Str {
  semicolon | ";"
  space     | " "
  tab       | "\t"
}

// A line that's all comment. These come before and after one of its semicolons.
data CommentPlan { before: List<Lead>, after: List<Lead>, remark: Remark }

fn CommentPlan.text(self) -> Text {
  (@before + [Lead.semicolon] + @after).map(lead => lead.text).join("") + @remark.text
}

fn with_lines_under(at: Int, added: [Text]) -> Text {
  with_line(at, line_kinds[at].0 + added.map(line => "\n{line}").join(""))
}

// Lines that are added under this one lie between two rows of a grid, a lock or a rule.
fn is_between_rows(at: Int) -> Bool {
  line_kinds[..at + 1].last_where(kind => kind.0 != "") is some((_, true))
    and line_kinds[at + 1..].first_where(kind => kind.0 != "") is some((_, true))
}

test "comment lines change nothing, unless one is a heading between rows" (
  comments: List<CommentPlan>,
) {
  for at in 0..line_kinds.size {
    source = with_lines_under(at, comments.map(comment => comment.text()))
    if is_between_rows(at) and comments.find_where(each => each.remark.is_heading) is some(first) {
      expect_mistake(source, at + 2 + first, "Comment out its pictures too")
    } else {
      expect reading(source) is :accepted(_)
      expect reading(source) == reading(with_lines_under(at, comments.map(_ => ";")))
    }
  }
}

test "a switched-off heading is blamed, whatever its pictures look like where they land" {
  above = each("grid\n   ab", "lock\n   x.", "rule r: once\n   a -> b")
  (heading, row) = each(("grid", "abc"), ("lock", ".x"), ("rule s: once", "a? -> b?"))
  indent = each("   ", " ", "     ", "\t")
  rest = if above.starts_with("grid") { "" } else { "grid\n ab" }
  expect_mistake("{above}\n;{heading}\n\n{indent}{row}\n{rest}", 3, "but line 5 isn't")
}

test "a heading that's switched off with its pictures isn't blamed for the line after them" {
  (line, words) = each(
    ("  rule t: once\n   a -> b", "doesn't line up"),
    ("\trepeat", "doesn't line up"),
    ("   let G = a", "'let' can't be inside a rule"),
    ("   wrap", "'wrap' can't be inside a rule"),
  )
  expect_mistake("repeat\n rule r: once\n   a -> b\n ;rule s: once\n ;  b -> a\n{line}", 6, words)
}

test "a comment after a row is never a heading" {
  expect parse("grid\n a ;lock\n b ;rule r: once\n c").grid.cells == sketch("a b c")
}

table Blank | text: Str {
  empty     | ""
  spaces    | "   "
  tabs      | "\t \t"
  no_break  | "  \u{a0}"
}

type Filler = blank(Blank) | comment(CommentPlan)

fn Filler.text(self) -> Text {
  match self {
    :blank(blank) => blank.text
    :comment(comment) => comment.text()
  }
}

test "a grid or a lock keeps every row, or is refused at what's between them" (
  gaps: [List<Filler>; 4],
  is_lock: Bool,
) {
  var lines: List<Text> = if is_lock { ["grid", " ab", " cd", " ef", "lock"] } else { ["grid"] }
  var headings = List<Int>(), blanks = List<Int>()
  for at, next in [" x.", " ..", " .x", "wrap"] {
    for filler in gaps[at] {
      lines.push(filler.text())
      if at is 0 | 3 { continue }  // It's above the first row, or below the last.

      match filler {
        :blank(_) => blanks.push(lines.size)
        :comment(comment) => if comment.remark.is_heading { headings.push(lines.size) }
      }
    }

    lines.push(next)
  }

  for line in headings + blanks {
    words = if headings.has(line) { "Comment out its pictures too" } else { "Remove it, or draw" }
    expect_mistake(lines.join("\n"), line, words)
    lines[line - 1] = ";"
  }

  start = parse(lines.join("\n")).grid
  expect (if is_lock { start.locks.value } else { start.cells }) == sketch("x. .. .x")
}
