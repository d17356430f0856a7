import ../parse { expect_mistake, parse }
import ../sketches { sketch_pair }

// Those of these characters that the name stands for.
fn stands_for(source: Str, symbol: Char) -> Text {
  program = parse("grid\n .\n{source}")
  name = program.names.get(symbol) else panic("the name is given")
  ".=o*ñx".chars.filter(each => name.meaning.allows(each)).map(each => "{each}").join("")
}

test stands_for {
  "let G = o * %", 'G'              => "o*"
  "let G = * o\t* ;x", 'G'          => "o*"
  "let G = o;x", 'G'                => "o"
  "let G = = n\u{303}", 'G'         => "=ñ"
  "let G = n o t", 'G'              => "o"
  "let W = not . ~ =", 'W'          => "o*ñx"
  "let X Y = any", 'X'              => ".=o*ñx"
  "let X Y = any", 'Y'              => ".=o*ñx"
  "let G = o\nlet Ñ > = not o", '>' => ".=*ñx"
}

fn count_swaps(let_lines: Str) -> Int {
  parse("grid\n a\n{let_lines}\nrule r: once, rotate\n GH -> HG").rules()[0].variants.size
}

test count_swaps {
  "let G = o *\nlet H = * o * *"       => 2
  "let G = not o *\nlet H = not * o o" => 2
  "let G = any\nlet H = any"           => 2
  "let G = o *\nlet H = not o *"       => 4
  "let G = a\nlet H = a b"             => 4
  "let G = any\nlet H = not b"         => 4
}

test "any other form of let is a mistake" {
  (line, words) = each(
    ("let", "names and then '='"),
    ("let G", "names and then '='"),
    ("let G o *", "names and then '='"),
    ("let G=o", "names and then '='"),
    ("let G =o", "names and then '='"),
    ("let = o", "names and then '='"),
    ("let = = o", "names and then '='"),
    ("let G =", "at least one character"),
    ("let G = not", "at least one character"),
    ("let G = ;", "at least one character"),
    ("let G = o, *", "'o,' isn't one character"),
    ("let G = o*", "'o*' isn't one character"),
    ("let GH = o", "'GH' isn't one character"),
    ("let G = any o", "'any' isn't one character"),
    ("let G = not any", "'any' isn't one character"),
    ("let G = o not *", "'not' isn't one character"),
    ("let G = not not o", "'not' isn't one character"),
    ("let ? = o", "'?' can't be"),
    ("let G = {each("", "not ")}o ?", "'?' can't be"),
    ("let 🦙 = o", "one cell wide"),
    ("let G = 🦙", "one cell wide"),
    ("let G = o\n *", "nothing under it"),
  )
  expect_mistake("grid\n o\n{line}", 3, words)
}

test "let goes outside any group or rule" {
  expect_mistake("grid\n o\nrepeat\n let G = o", 4, "'let' can't be inside a group")
  expect_mistake("grid\n o\nrule r: once\n let G = o\n G -> .", 4, "'let' can't be inside a rule")
}

test "a picture's row can spell let" {
  program = parse("grid\n let\nrule r: once\n let -> ===\n let    ===")
  expect program.rules()[0].variants[0].pair == sketch_pair("let let > === ===")
}

test "a name can't be given twice, be in a list or be in the grid" {
  expect_mistake("let G = o\ngrid\n o\nlet H G = o", 4, "'G' was already given on line 1")
  expect_mistake("grid\n o\nlet G G = o", 3, "'G' was already given on line 3")
  expect_mistake(
    "grid\n o\nlet G = o\nlet M = {each("G #", "not G", "M")}",
    4,
    "can't be in a list",
  )
  expect_mistake("grid\n o\nlet M = G #\nlet G = o", 3, "'G' is a name")
  expect_mistake(
    "grid\n oo\n HG\nlet T = o\nlet G = o\nlet H = o",
    5,
    "'G' is in the starting grid",
  )
}
