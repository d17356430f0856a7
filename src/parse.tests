// Tests of whole programs. Those of each kind of line are in parse/, and share these helpers.
import ./rule { Pair }
import ./sketches { sketch, sketch_pair }

pub type Reading = accepted(Program) | refused(Mistake)

pub fn reading(source: Str) -> Reading {
  :accepted(parse(source) catch mistake { return :refused(mistake) })
}

// The program is refused at this line, with a message that has these words in it.
pub fn expect_mistake(source: Str, line: Int, words: Str) {
  :refused(mistake) = reading(source) else panic("the mistake wasn't noticed")
  expect mistake.line == line
  expect mistake.message.contains(words)
}

const sample = """
  grid
    #ñ.
    #..
  lock #
  lock
    ..x
    ...

  repeat 3
    first
      rule la caída: everywhere, mirror
        ñ?    .?
        ?. -> ?ñ

        -> -> <-
  """

test "a program's grid, locks, groups and pictures are read" {
  program = parse(sample)
  expect program.grid.cells == sketch("#ñ. #..")
  expect program.grid.locks.value == sketch("x.x x..")

  [:group(outer)] = program.steps else panic("one group")
  [:group(inner)] = outer.steps else panic("one group inside it")
  [:rule(fall)] = inner.steps else panic("one rule inside that")
  expect outer.kind == :repeat(3) and inner.kind == :first
  expect fall.name == "la caída" and fall.mode == :everywhere
  expect fall.variants.map(variant => variant.line) == [12, 12, 15, 15]
  expect fall.variants[0].pair == sketch_pair("ñ? ?. > .? ?ñ")
  expect fall.variants[2].pair == Pair { before: sketch("->"), after: sketch("<-") }
}

test "mistakes in a grid or its locks" {
  expect_mistake("", 1, "no grid")
  expect_mistake("grid\nab", 1, "needs a picture")
  expect_mistake("grid 3\n a", 1, "line of its own")
  expect_mistake("grid\n a\ngrid\n b", 3, "only one grid")
  expect_mistake("grid\n ab\n c", 3, "1 wide, but the top row of its picture is 2")
  expect_mistake("grid\n ab\n  c", 3, "line up")
  expect_mistake("grid\n a b", 2, "spaces")
  expect_mistake("grid\n a?", 2, "only for rules")
  expect_mistake("grid\n 🦙", 2, "one cell wide")
  expect_mistake("grid\n a\nlock b", 3, "no 'b'")
  expect_mistake("grid\n a\nlock a G\nlet G = {each("b c", "not a")}", 3, "characters of 'G'")
  expect_mistake("grid\n a\nlock a\n x", 3, "not both")
  expect_mistake("grid\n a\nlock\n a", 4, "'x' for a locked cell")
  expect_mistake("grid\n a\nlock\n xx", 3, "the grid is 1 wide and 1 tall")
}

test "a mistake in a let is reported ahead of others" {
  expect_mistake("grid\n o\nrule r: sometimes\nlet G", 4, "names and then '='")
}

test "mistakes come in the order that NOTES.md gives, and not from the top down" {
  var lines: List<Text> = [
    "lock z",
    "color",
    "rule r: once",
    "wrap",
    "  o -> .",
    "let G",
    "grid",
    "  o",
    " .",
    "wrap\u{200b}",
  ]

  for (line, words) in [
    (10, "invisible"),
    (9, "doesn't line up"),
    (6, "names and then '='"),
    (4, "between a rule and its pictures"),
    (2, "write a color"),
    (1, "no 'z'"),
  ] {
    expect_mistake(lines.join("\n"), line, words)
    lines[line - 1] = ";"
  }

  expect reading(lines.join("\n")) is :accepted(_)
  expect_mistake("lock", 1, "no grid")
}

test "an unknown word is told all of the keywords" {
  expect_mistake("Grid", 1, "with grid, wrap, let, lock, color, rule, repeat, first or random, or")
}

test "wrap holds for the whole program, wherever it is" {
  var parts: List<Text> = ["grid\n a", "repeat\n rule r: once\n  a -> b", "lock a"]
  expect not parse(parts.join("\n")).grid.wraps
  parts.insert(each(0..4), each("wrap", "wrap ; round", "wrap;round"))
  expect parse(parts.join("\n")).grid.wraps
}

test "mistakes in a wrap" {
  expect_mistake("grid\n a\nwrap {each("sideways", "wrap", "-> warp")}", 3, "Take out the words")
  expect_mistake("grid\n a\nwrap\n {each("wrap", "rule r: once\n  a -> b")}", 3, "don't indent")
  expect_mistake(
    "grid\n a\n{each("repeat", "first", "random")}\n wrap",
    4,
    "Move it to the left edge",
  )
  expect_mistake("grid\n a\nrepeat\n rule r: once\n  a -> b\n  wrap", 6, "Move it to the left edge")
  expect_mistake("wrap\ngrid\n a\nwrap\nwrap", 4, "this is the second")
}

test "a picture's row that spells wrap joins no edges" {
  program = parse("grid\n wrap\nrule wrap: once\n wrap -> warp\n wrap    wrap")
  expect program.rules()[0].variants[0].pair == sketch_pair("wrap wrap > warp wrap")
  expect program.grid.cells == sketch("wrap") and not program.grid.wraps
}

test "mistakes in a color" {
  expect_mistake(each("color", "color red", "color red a\n b"), 1, "on one line")
  expect_mistake("color rojo a", 1, "Choose from red, green")
}

const sample_with_names = """
  let G H = o *
  grid
    o*.
  lock W
  color red G
  rule swap: once, rotate
    GHX -> HG?
  let W = not o *
  let X = any
  """

const sample_with_wrap = "grid\n ..o\nwrap\nrule walk: once\n o. -> .o"

test "a damaged program is read, or is refused at one of its lines" (damage: List<(u16, Char?)>) {
  var symbols = each(sample, sample_with_names, sample_with_wrap).char_list()
  for (position, replacement) in damage.first_items(4) {
    at = Int(position) % symbols.size
    if replacement is some(symbol) { symbols[at] = symbol } else { _ = symbols.remove(at) }
  }

  var source = ""
  for symbol in symbols { source.push_char(symbol) }
  if reading(source) is :refused(mistake) { expect 1 <= mistake.line <= source.lines().size }
}
