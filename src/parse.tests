import ./names { Names }
import ./program { Group, GroupKind }
import ./rule { Drawing, Mode, Pair, Rule, Symmetry }
import ./sketches { sketch, sketch_pair }

type Reading = accepted(Program) | refused(Mistake)

fn reading(source: Str) -> Reading {
  :accepted(parse(source) catch mistake { return :refused(mistake) })
}

// The program is refused at this line, with a message that has these words in it.
fn expect_mistake(source: Str, line: Int, words: Str) {
  :refused(mistake) = reading(source) else panic("the mistake wasn't noticed")
  expect mistake.line == line
  expect mistake.message.contains(words)
}

const sample = """
  grid
    #ñ.
    #..
  lock #
  lock
    ..x
    ...

  repeat 3
    first
      rule la caída: everywhere, mirror
        ñ?    .?
        ?. -> ?ñ

        -> -> <-
  """

test "a program's grid, locks, groups and pictures are read" {
  program = parse(sample)
  expect program.grid.cells == sketch("#ñ. #..")
  expect program.grid.locks.value == sketch("x.x x..")

  [:group(outer)] = program.steps else panic("one group")
  [:group(inner)] = outer.steps else panic("one group inside it")
  [:rule(fall)] = inner.steps else panic("one rule inside that")
  expect outer.kind == :repeat(3) and inner.kind == :first
  expect fall.name == "la caída" and fall.mode == :everywhere
  expect fall.variants.map(variant => variant.line) == [12, 12, 15, 15]
  expect fall.variants[0].pair == sketch_pair("ñ? ?. > .? ?ñ")
  expect fall.variants[2].pair == Pair { before: sketch("->"), after: sketch("<-") }
}

// Any tree of rules and groups, to be written out as a program.
type Plan =
  | rule(Mode, Symmetry, Spelling)
  | group(GroupKind, Plan, List<Plan>)  // A group holds at least one step.

data Spelling { is_reversed: Bool, has_commas: Bool }

// Adds the plan's lines, and returns the step that they should be read as.
fn Plan.write(self, indent: Str, edit lines: List<Text>) -> Step {
  match self {
    :rule(mode, symmetry, spelling) => {
      var words: List<Text> = [if mode == :once { "once" } else { "everywhere" }]
      if symmetry.rotates { words.push("rotate") }
      if symmetry.mirrors { words.push("mirror") }
      if spelling.is_reversed { words.reverse() }

      // This pair looks different in all eight facings.
      drawing = Drawing { pair: sketch_pair("ab cd > ef gh"), line: lines.size + 2 }
      name = "number {lines.size}"
      options = words.join(if spelling.has_commas { "," } else { " " })
      lines += ["{indent}rule {name}: {options}", "{indent} ab -> ef", "{indent} cd gh"]
      :rule(Frozen.of(Rule(name, mode, symmetry, [drawing], Names {})))
    }
    :group(kind, first, rest) => {
      lines.push(match kind {
        :repeat(none) => "{indent}repeat"
        :repeat(some(rounds)) => "{indent}repeat {rounds}"
        :first => "{indent}first"
        :random => "{indent}random"
      })

      var steps: List<Step> = [first.write("{indent} ", edit lines)]
      for plan in rest { steps.push(plan.write("{indent} ", edit lines)) }
      :group(Frozen.of(Group { kind, steps }))
    }
  }
}

test "any rules and groups are read as they were written" (plans: List<Plan>) {
  var lines: List<Text> = ["grid", " a"], steps = List<Step>()
  for plan in plans { steps.push(plan.write("", edit lines)) }
  expect parse(lines.join("\n")).steps == steps
}

fn count_facings(options: Str) -> Int {
  parse("grid\n a\nrule r: {options}\n ab -> xx\n cd xx").rules()[0].variants.size
}

test count_facings {
  "once"                 => 1
  "once, mirror"         => 2
  "once, rotate"         => 4
  "once, rotate, rotate" => 4
  "once, rotate, mirror" => 8
}

fn count_swaps(let_lines: Str) -> Int {
  parse("grid\n a\n{let_lines}\nrule r: once, rotate\n GH -> HG").rules()[0].variants.size
}

test count_swaps {
  "let G = o *\nlet H = * o * *"       => 2
  "let G = not o *\nlet H = not * o o" => 2
  "let G = any\nlet H = any"           => 2
  "let G = o *\nlet H = not o *"       => 4
  "let G = a\nlet H = a b"             => 4
  "let G = any\nlet H = not b"         => 4
}

fn locks_of(lock_lines: Str) -> Picture { parse("grid\n #Eñ\n .x#\n{lock_lines}").grid.locks.value }

test "a lock covers each character that it lists, and no other" {
  expect locks_of("") == sketch("... ...")
  expect locks_of(each("lock # E", "lock E #", "lock #E", "lock #\tE #")) == sketch("xx. ..x")
  expect locks_of("lock # E ñ") == sketch("xxx ..x")

  // In a list, x and . are characters like any other.
  expect locks_of("lock x") == sketch("... .x.")
  expect locks_of("lock .") == sketch("... x..")
}

test "locks add up, and a later one frees nothing" {
  expect locks_of("lock #\nlock E") == sketch("xx. ..x")
  expect locks_of("lock E\nlock\n ...\n x..\nlock\n ..x\n ...") == sketch(".xx x..")
  expect parse("lock a\ngrid\n ab").grid.locks.value == sketch("x.")
}

test "a lock covers each character of a name" {
  expect locks_of("lock G\nlet G = # ñ @") == sketch("x.x ..x")
  expect locks_of("let W = not # .\nlock W") == sketch(".xx .x.")
  expect locks_of("let X = any\nlock X") == sketch("xxx xxx")
  expect locks_of("let G = ñ\nlet H = E\n{each("lock G .", "lock .G")}") == sketch("..x x..")
}

test "a lock's picture has no names in it" {
  expect parse("grid\n ab\nlet x = b\nlet . = a\nlock\n x.").grid.locks.value == sketch("x.")
}

test "mistakes in a grid or its locks" {
  expect_mistake("", 1, "no grid")
  expect_mistake("grid\nab", 1, "needs a picture")
  expect_mistake("grid 3\n a", 1, "line of its own")
  expect_mistake("grid\n a\ngrid\n b", 3, "only one grid")
  expect_mistake("grid\n ab\n c", 3, "1 wide, but the top row of its picture is 2")
  expect_mistake("grid\n ab\n  c", 3, "line up")
  expect_mistake("grid\n a b", 2, "spaces")
  expect_mistake("grid\n a?", 2, "only for rules")
  expect_mistake("grid\n 🦙", 2, "one cell wide")
  expect_mistake("grid\n a\nlock b", 3, "no 'b'")
  expect_mistake("grid\n a\nlock a G\nlet G = {each("b c", "not a")}", 3, "characters of 'G'")
  expect_mistake("grid\n a\nlock a\n x", 3, "not both")
  expect_mistake("grid\n a\nlock\n a", 4, "'x' for a locked cell")
  expect_mistake("grid\n a\nlock\n xx", 3, "the grid is 1 wide and 1 tall")
}

// Those of these characters that the name stands for.
fn stands_for(source: Str, symbol: Char) -> Text {
  program = parse("grid\n .\n{source}")
  name = program.names.get(symbol) else panic("the name is given")
  ".=o*ñx".chars.filter(each => name.meaning.allows(each)).map(each => "{each}").join("")
}

test stands_for {
  "let G = o * %", 'G'              => "o*"
  "let G = * o\t* ;x", 'G'          => "o*"
  "let G = o;x", 'G'                => "o"
  "let G = = n\u{303}", 'G'         => "=ñ"
  "let G = n o t", 'G'              => "o"
  "let W = not . ~ =", 'W'          => "o*ñx"
  "let X Y = any", 'X'              => ".=o*ñx"
  "let X Y = any", 'Y'              => ".=o*ñx"
  "let G = o\nlet Ñ > = not o", '>' => ".=*ñx"
}

test "any other form of let is a mistake" {
  (line, words) = each(
    ("let", "names and then '='"),
    ("let G", "names and then '='"),
    ("let G o *", "names and then '='"),
    ("let G=o", "names and then '='"),
    ("let G =o", "names and then '='"),
    ("let = o", "names and then '='"),
    ("let = = o", "names and then '='"),
    ("let G =", "at least one character"),
    ("let G = not", "at least one character"),
    ("let G = ;", "at least one character"),
    ("let G = o, *", "'o,' isn't one character"),
    ("let G = o*", "'o*' isn't one character"),
    ("let GH = o", "'GH' isn't one character"),
    ("let G = any o", "'any' isn't one character"),
    ("let G = not any", "'any' isn't one character"),
    ("let G = o not *", "'not' isn't one character"),
    ("let G = not not o", "'not' isn't one character"),
    ("let ? = o", "'?' can't be"),
    ("let G = {each("", "not ")}o ?", "'?' can't be"),
    ("let 🦙 = o", "one cell wide"),
    ("let G = 🦙", "one cell wide"),
    ("let G = o\n *", "nothing under it"),
  )
  expect_mistake("grid\n o\n{line}", 3, words)
}

test "let goes outside any group or rule" {
  expect_mistake("grid\n o\nrepeat\n let G = o", 4, "'let' can't be inside a group")
  expect_mistake("grid\n o\nrule r: once\n let G = o\n G -> .", 4, "'let' can't be inside a rule")
}

test "a picture's row can spell let" {
  program = parse("grid\n let\nrule r: once\n let -> ===\n let    ===")
  expect program.rules()[0].variants[0].pair == sketch_pair("let let > === ===")
}

test "a name can't be given twice, be in a list or be in the grid" {
  expect_mistake("let G = o\ngrid\n o\nlet H G = o", 4, "'G' was already given on line 1")
  expect_mistake("grid\n o\nlet G G = o", 3, "'G' was already given on line 3")
  expect_mistake(
    "grid\n o\nlet G = o\nlet M = {each("G #", "not G", "M")}",
    4,
    "can't be in a list",
  )
  expect_mistake("grid\n o\nlet M = G #\nlet G = o", 3, "'G' is a name")
  expect_mistake(
    "grid\n oo\n HG\nlet T = o\nlet G = o\nlet H = o",
    5,
    "'G' is in the starting grid",
  )
}

test "a name in an after picture has to be in the same pair's before picture" {
  expect_mistake("let G H = o\nrule r: once\n G -> .\n . G\n . H\n . H", 5, "the name 'H' isn't")
  expect_mistake("let G = o\nrule r: once\n G -> .\n\n o -> G", 5, "the name 'G' isn't")
  expect_mistake("first\n rule r: once\n  ? -> X\nlet X = any", 3, "the name 'X' isn't")
}

test "a mistake in a let is reported ahead of others" {
  expect_mistake("grid\n o\nrule r: sometimes\nlet G", 4, "names and then '='")
}

test "mistakes come in the order that NOTES.md gives, and not from the top down" {
  var lines: List<Text> = [
    "lock z",
    "color",
    "rule r: once",
    "wrap",
    "  o -> .",
    "let G",
    "grid",
    "  o",
    " .",
    "wrap\u{200b}",
  ]

  for (line, words) in [
    (10, "invisible"),
    (9, "doesn't line up"),
    (6, "names and then '='"),
    (4, "between a rule and its pictures"),
    (2, "write a color"),
    (1, "no 'z'"),
  ] {
    expect_mistake(lines.join("\n"), line, words)
    lines[line - 1] = ";"
  }

  expect reading(lines.join("\n")) is :accepted(_)
  expect_mistake("lock", 1, "no grid")
}

test "in a rule whose rows line up, a wrap only jumps ahead from under a switched-off heading" {
  expect_mistake("rule r: once\n o ->\n wrap", 2, "after picture is missing")
  expect_mistake("rule r: once\n o ->\n;lock\n wrap", 4, "can't be inside a rule")
  expect_mistake("rule r: once\n wrap\n;lock\n o -> .", 3, "switched off")
}

test "a missing picture isn't blamed for rows that went crooked above it, but a wrap is" {
  (rows, words) = each((" o -> .\n  . o", "have to line up"), ("  o -> .\n . o", "doesn't line up"))
  expect_mistake("rule r: once\n{rows}\n o ->", 3, words)
  expect_mistake("rule r: once\n{rows}\n o ->\n wrap", 5, "can't be inside a rule")
}

test "an unknown word is told all of the keywords" {
  expect_mistake("Grid", 1, "with grid, wrap, let, lock, color, rule, repeat, first or random, or")
}

test "wrap holds for the whole program, wherever it is" {
  var parts: List<Text> = ["grid\n a", "repeat\n rule r: once\n  a -> b", "lock a"]
  expect not parse(parts.join("\n")).grid.wraps
  parts.insert(each(0..4), each("wrap", "wrap ; round", "wrap;round"))
  expect parse(parts.join("\n")).grid.wraps
}

test "mistakes in a wrap" {
  expect_mistake("grid\n a\nwrap {each("sideways", "wrap", "-> warp")}", 3, "Take out the words")
  expect_mistake("grid\n a\nwrap\n {each("wrap", "rule r: once\n  a -> b")}", 3, "don't indent")
  expect_mistake(
    "grid\n a\n{each("repeat", "first", "random")}\n wrap",
    4,
    "Move it to the left edge",
  )
  expect_mistake("grid\n a\nrepeat\n rule r: once\n  a -> b\n  wrap", 6, "Move it to the left edge")
  expect_mistake("wrap\ngrid\n a\nwrap\nwrap", 4, "this is the second")
}

// Each is further in than a rule that's at the left edge, or that's indented by two spaces.
table Depth | indent: Str {
  shallow   | "   "
  usual     | "    "
  deep      | "      "
  mixed     | "  \t"
  tabs      | "\t\t"
}

test "a wrap or a let in a rule is blamed, however it and the rows are indented" (
  above: List<Depth>,
  own: Depth,
  below: List<Depth>,
  is_in_group: Bool,
) {
  misplaced = each("wrap", "wrap ; round", "let G = o")
  var lines: List<Text> = ["grid", " o."]
  lines += if is_in_group { ["repeat", "  rule r: once"] } else { ["rule r: once"] }
  for depth in above { lines += ["{depth.indent}o. -> .o", ""] }
  lines.push("{own.indent}{misplaced}")
  line = lines.size
  for depth in below { lines += ["{depth.indent}o. -> .o", ""] }
  expect_mistake(lines.join("\n"), line, "can't be inside a rule. Move it to the left edge")
}

test "a wrap that cuts a rule off from its pictures is blamed, though it's no further in" {
  words = "Move it to the left edge"
  expect_mistake(
    "grid\n o.\nrepeat\n  rule r: once\n{each("", " ", "  ")}wrap\n    o. -> .o",
    5,
    words,
  )
  expect_mistake("grid\n o.\nrule r: once\nwrap\n  o. -> .o", 4, words)
}

test "a wrap after a rule isn't blamed for the rule's rows" {
  after = each("wrap", "grid\n wrap")
  expect_mistake("rule r: once\n   o -> .\n . o\n{after}", 3, "doesn't line up")
  expect_mistake("rule r: once\n o -> .\n   . o\n{after}", 3, "have to line up")
  expect_mistake("rule r: once\n{after}", 1, "needs a picture")
  expect_mistake(" rule r: once\n  o -> .\n{after}", 3, "doesn't line up")
}

test "a picture's row that spells wrap joins no edges" {
  program = parse("grid\n wrap\nrule wrap: once\n wrap -> warp\n wrap    wrap")
  expect program.rules()[0].variants[0].pair == sketch_pair("wrap wrap > warp wrap")
  expect program.grid.cells == sketch("wrap") and not program.grid.wraps
}

test "mistakes in a color" {
  expect_mistake(each("color", "color red", "color red a\n b"), 1, "on one line")
  expect_mistake("color rojo a", 1, "Choose from red, green")
}

test "mistakes in a group" {
  expect_mistake("repeet", 1, "don't know 'repeet'")
  expect_mistake("repeat", 1, "needs rules")
  expect_mistake(
    each("repeat 0", "repeat -1", "repeat x", "repeat 99999999999999999999"),
    1,
    "can't repeat",
  )
  expect_mistake("random 2", 1, "line of its own")
  expect_mistake("first\n lock a", 2, "inside a group")
}

test "mistakes in a rule" {
  expect_mistake(each("rule", "rule r once", "rule : once"), 1, "name and a colon")
  expect_mistake(each("rule r:", "rule r: once everywhere"), 1, "either")
  expect_mistake("rule r: once rotat", 1, "don't know 'rotat'")
  expect_mistake("rule r: once", 1, "needs a picture")
  expect_mistake("rule r: once\n a->b", 2, "side by side")
  expect_mistake("rule r: once\n {each("->", "a b ->", "-> a b")}", 2, "side by side")
  expect_mistake("rule r: once\n a b", 2, "put '->'")
  expect_mistake("rule r: once\n a -> b\n c -> d", 3, "leave a blank line")
  expect_mistake("rule r: once\n a -> bb", 2, "after picture is 2 wide")
  expect_mistake("rule r: once\n a -> b\n c dd", 3, "this row is 2 wide")
}

test "a before picture that's drawn as spaces is missing, though its row is out of line" {
  expect_mistake("rule r: once\n   -> o\n o    .", 2, "before picture is missing")
  expect_mistake("rule r: once\n o    .\n   -> o", 3, "before picture is missing")
  expect_mistake("rule r: once\n o ->\n   -> o", 2, "after picture is missing")
}

test "other lines that are out of line are told so" {
  expect_mistake("rule r: once\n o -> .\n      o", 3, "rows of a picture have to line up")
  expect_mistake("rule r: once\n   o -> .\n . o", 3, "doesn't line up with the ones above")
  expect_mistake("grid\n ab\n  -> o", 3, "rows of a picture have to line up")
  expect_mistake("grid\n  -> o\n ab", 3, "doesn't line up with the ones above")
}

// The ways to draw an arrow with one picture.
table HalfRow  | text: Str   | missing: Str {
  no_after     | "ab ->"     | "after"
  blank_after  | "ab\t->   " | "after"
  two_arrows   | "-> ->"     | "after"
  no_before    | "-> cd"     | "before"
  blank_before | "   -> cd"  | "before"
}

// A row that's none is drawn in full.
data PairPlan { above: List<HalfRow?>, arrow_row: HalfRow?, below: List<HalfRow?> }

test "any rule is told its top missing picture, until all are drawn" (
  first: PairPlan,
  rest: List<PairPlan>,
  is_in_group: Bool,
) {
  var lines: List<Text> = ["grid", " ab"], repairs = List<(Int, HalfRow, Text)>()
  lines += if is_in_group { ["repeat", " rule r: once"] } else { ["rule r: once"] }
  for pair in [first] + rest.first_items(2) {
    for at, row in pair.above + [pair.arrow_row] + pair.below {
      whole = if at == pair.above.size { "ab -> cd" } else { "ab    cd" }
      lines.push("  {row?.text else whole}")
      if row is some(half) { repairs.push((lines.size, half, "  {whole}")) }
    }

    lines.push("")
  }

  for (line, half, whole) in repairs {
    expect_mistake(lines.join("\n"), line, "this row of the {half.missing} picture is missing")
    lines[line - 1] = whole
  }

  pair = parse(lines.join("\n")).rules()[0].variants[0].pair
  height = first.above.size + 1 + first.below.size
  expect pair == Pair { before: sketch("ab ".repeat(height)), after: sketch("cd ".repeat(height)) }
}

test "a semicolon is reported ahead of a missing picture, even in a row that's out of line" {
  expect_mistake("rule r: once\n o ->;", 2, "semicolon")
  expect_mistake("rule r: once\n   -> o;\n o    .", 2, "semicolon")
  expect_mistake("rule r: once\n o    .\n   -> o;", 3, "semicolon")
  expect_mistake("rule r: once\n o -> ;", 2, "after picture is missing")
}

// A program with every kind of line, and whether each is a row of a picture.
const line_kinds: List<(Text, Bool)> = [
  ("grid", false),
  ("  #ñ. ", true),
  ("  #..\t", true),
  ("lock # ñ", false),
  ("lock", false),
  ("\t..x \u{c}", true),
  ("\t...", true),
  ("color red ñ", false),
  ("wrap", false),
  ("let G H = not o ñ", false),
  ("rule wink: once", false),
  ("  ñ. -> ñ-", true),
  ("repeat 10", false),
  ("  first", false),
  ("    random", false),
  ("      rule fall: everywhere, mirror", false),
  ("        ñ?\t.?", true),
  ("        ?. -> ?ñ", true),
  ("", false),
  ("        -> -> <-", true),
]

// That program, with this text in place of one of its lines.
fn with_line(at: Int, text: Str) -> Text {
  var lines = line_kinds.map(kind => kind.0)
  lines[at] = text
  lines.join("\n")
}

fn would_be_heading(note: Str) -> Bool {
  line = note.trim_start_chars(ascii_set("; \t"))
  if line.cut(';').0.trim() is "grid" | "lock" { return true }
  program = parse("grid\n a\n{line}\n a -> b") catch _ { return false }
  program.rules().size == 1
}

test "a semicolon anywhere begins a comment, unless it would cut a row short" (note: Text) {
  expect reading(with_line(0, "grid")) is :accepted(_)

  rest = note.replace("\n", ";")
  plain_comment = if would_be_heading(rest) { ";lock" } else { ";" }
  for at, (line, is_row) in line_kinds {
    var kept = ""
    for symbol in line.chars {
      kept.push_char(symbol)
      source = with_line(at, "{kept};{rest}")
      if is_row and symbol is not ' ' | '\t' {
        expect_mistake(source, at + 1, "semicolon")
      } else {
        // A line that's all comment isn't a blank line, which would end a pair.
        without_note = with_line(at, if kept.is_blank() { plain_comment } else { kept })
        expect reading(source) == reading(without_note)
      }
    }
  }
}

table Remark     | text: Str                          | is_heading: Bool {
  nothing        | ""                                 | false
  grid           | "grid"                             | true
  lock           | "lock \t"                          | true
  noted_lock     | "lock;the walls"                   | true
  rule           | "rule rub out: once"               | true
  odd_rule       | "rule\tcaída :mirror,everywhere,"  | true
  noted_rule     | "rule r: once, rotate ; not\u{a0}" | true
  row            | "o -> ."                           | false
  listing_lock   | "lock #"                           | false
  about_grid     | "grid of sand"                     | false
  capital        | "Lock"                             | false
  group          | "repeat"                           | false
  wrap           | "wrap"                             | false
  proverb        | "rule of thumb: once is enough"    | false
  plural         | "rules r: once"                    | false
  no_name        | "rule : once"                      | false
  no_mode        | "rule r: rotate ; once"            | false
  two_modes      | "rule r: once, everywhere"         | false
  invisible      | "rule r\u{200b}: once"             | false
  second_comment | "was ;rule r: once"                | false
}

table Lead  | text: Str {
  semicolon | ";"
  space     | " "
  tab       | "\t"
}

// A line that's all comment. These come before and after one of its semicolons.
data Comment { before: List<Lead>, after: List<Lead>, remark: Remark }

fn Comment.text(self) -> Text {
  (@before + [Lead.semicolon] + @after).map(lead => lead.text).join("") + @remark.text
}

fn with_lines_under(at: Int, added: [Text]) -> Text {
  with_line(at, line_kinds[at].0 + added.map(line => "\n{line}").join(""))
}

// Lines that are added under this one lie between two rows of a grid, a lock or a rule.
fn is_between_rows(at: Int) -> Bool {
  line_kinds[..at + 1].last_where(kind => kind.0 != "") is some((_, true))
    and line_kinds[at + 1..].first_where(kind => kind.0 != "") is some((_, true))
}

test "comment lines change nothing, unless one is a heading between rows" (
  comments: List<Comment>,
) {
  for at in 0..line_kinds.size {
    source = with_lines_under(at, comments.map(comment => comment.text()))
    if is_between_rows(at) and comments.find_where(each => each.remark.is_heading) is some(first) {
      expect_mistake(source, at + 2 + first, "Comment out its pictures too")
    } else {
      expect reading(source) is :accepted(_)
      expect reading(source) == reading(with_lines_under(at, comments.map(_ => ";")))
    }
  }
}

test "a switched-off heading is blamed, whatever its pictures look like where they land" {
  above = each("grid\n   ab", "lock\n   x.", "rule r: once\n   a -> b")
  (heading, row) = each(("grid", "abc"), ("lock", ".x"), ("rule s: once", "a? -> b?"))
  indent = each("   ", " ", "     ", "\t")
  rest = if above.starts_with("grid") { "" } else { "grid\n ab" }
  expect_mistake("{above}\n;{heading}\n\n{indent}{row}\n{rest}", 3, "but line 5 isn't")
}

test "a heading that's switched off with its pictures isn't blamed for the line after them" {
  (line, words) = each(
    ("  rule t: once\n   a -> b", "doesn't line up"),
    ("\trepeat", "doesn't line up"),
    ("   let G = a", "'let' can't be inside a rule"),
    ("   wrap", "'wrap' can't be inside a rule"),
  )
  expect_mistake("repeat\n rule r: once\n   a -> b\n ;rule s: once\n ;  b -> a\n{line}", 6, words)
}

test "a comment after a row is never a heading" {
  expect parse("grid\n a ;lock\n b ;rule r: once\n c").grid.cells == sketch("a b c")
}

table Blank | text: Str {
  empty     | ""
  spaces    | "   "
  tabs      | "\t \t"
  no_break  | "  \u{a0}"
}

type Filler = blank(Blank) | comment(Comment)

fn Filler.text(self) -> Text {
  match self {
    :blank(blank) => blank.text
    :comment(comment) => comment.text()
  }
}

test "a grid or a lock keeps every row, or is refused at what's between them" (
  gaps: [List<Filler>; 4],
  is_lock: Bool,
) {
  var lines: List<Text> = if is_lock { ["grid", " ab", " cd", " ef", "lock"] } else { ["grid"] }
  var headings = List<Int>(), blanks = List<Int>()
  for at, next in [" x.", " ..", " .x", "wrap"] {
    for filler in gaps[at] {
      lines.push(filler.text())
      if at is 0 | 3 { continue }  // It's above the first row, or below the last.

      match filler {
        :blank(_) => blanks.push(lines.size)
        :comment(comment) => if comment.remark.is_heading { headings.push(lines.size) }
      }
    }

    lines.push(next)
  }

  for line in headings + blanks {
    words = if headings.has(line) { "Comment out its pictures too" } else { "Remove it, or draw" }
    expect_mistake(lines.join("\n"), line, words)
    lines[line - 1] = ";"
  }

  start = parse(lines.join("\n")).grid
  expect (if is_lock { start.locks.value } else { start.cells }) == sketch("x. .. .x")
}

const sample_with_names = """
  let G H = o *
  grid
    o*.
  lock W
  color red G
  rule swap: once, rotate
    GHX -> HG?
  let W = not o *
  let X = any
  """

const sample_with_wrap = "grid\n ..o\nwrap\nrule walk: once\n o. -> .o"

test "a damaged program is read, or is refused at one of its lines" (damage: List<(u16, Char?)>) {
  var symbols = each(sample, sample_with_names, sample_with_wrap).char_list()
  for (position, replacement) in damage.first_items(4) {
    at = Int(position) % symbols.size
    if replacement is some(symbol) { symbols[at] = symbol } else { _ = symbols.remove(at) }
  }

  var source = ""
  for symbol in symbols { source.push_char(symbol) }
  if reading(source) is :refused(mistake) { expect 1 <= mistake.line <= source.lines().size }
}
