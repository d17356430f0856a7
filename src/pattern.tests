// A slow model of names. It tries every choice of characters for them, and every renaming.
import random
import ./matching { Patch, find_matches }
import ./parse { parse }
import ./printout
import ./rewrite
import ./rule { Pair, Symmetry }

// Ways to finish a `let` line. Those with the same sense have the same meaning.
table Listing   | text: Str | sense: Int | allowed: Str {
  sand          | "o *"     | 0          | "o*"
  sand_again    | "* o *"   | 0          | "o*"
  sand_and_more | "o * %"   | 1          | "o*"
  not_air       | "not ."   | 2          | "o*"
  not_sand      | "not * o" | 3          | "."
  grain         | "o"       | 4          | "o"
  anything      | "any"     | 5          | "o*."
}

type Ink = Int where 0 <= it < 6

const name_symbols = "ABC"
const grid_symbols = "o*."
const pair_symbols = "ABC?o."
const renamings: List<Text> = ["ABC", "ACB", "BAC", "BCA", "CAB", "CBA"]

table Shape | height: Size | width: Size {
  domino    | 1            | 2
  bar       | 1            | 3
  square    | 2            | 2
}

data PairPlan { shape: Shape, before: [Ink; 4], after: [Ink; 4] }

// A name that would have nothing to write is drawn as a star.
fn PairPlan.pair(self) -> Pair {
  (height, width) = (@shape.height, @shape.width)
  before = Picture.filled_by(
    height,
    width,
    (row, column) => Char(pair_symbols[@before[row * width + column]]),
  )
  after = Picture.filled_by(height, width, (row, column) => {
    symbol = Char(pair_symbols[@after[row * width + column]])
    is_unmatched =
      name_symbols.chars.has(symbol) and not before.rows.any(drawn => drawn.has(symbol))
    if is_unmatched { '*' } else { symbol }
  })

  Pair { before, after }
}

// Puts these three characters in place of A, B and C.
fn substituted(drawn: Picture, symbols: Str) -> Picture {
  Picture.filled_by(drawn.height(), drawn.width, (row, column) => {
    symbol = drawn.at(row, column)
    if name_symbols.char_list().find(symbol) is some(at) { Char(symbols[at]) } else { symbol }
  })
}

fn is_renaming(from: Pair, to: Pair, listings: [Listing; 3]) -> Bool {
  renamings.any(symbols => {
    [0, 1, 2].all(at => listings[at].sense == listings[symbols[at] - 'A'].sense)
      and substituted(from.before, symbols) == to.before
      and substituted(from.after, symbols) == to.after
  })
}

fn different_pairs(drawn: [Pair], symmetry: Symmetry, listings: [Listing; 3]) -> List<Pair> {
  var kept = List<Pair>()
  for pair in drawn {
    mirrored = Pair { before: pair.before.mirrored(), after: pair.after.mirrored() }
    for start in [pair, mirrored].first_items(if symmetry.mirrors { 2 } else { 1 }) {
      var view = start
      for _ in 0..(if symmetry.rotates { 4 } else { 1 }) {
        if not kept.any(earlier => is_renaming(earlier, view, listings)) { kept.push(view) }
        view = Pair { before: view.before.turned(), after: view.after.turned() }
      }
    }
  }

  kept
}

// The plain pairs that she'd have had to draw by hand.
fn spelled_out(pair: Pair, listings: [Listing; 3]) -> List<Pair> {
  var pairs = List<Pair>()
  for a in listings[0].allowed.chars {
    for b in listings[1].allowed.chars {
      for c in listings[2].allowed.chars {
        symbols = "{a}{b}{c}"
        pairs.push(Pair {
          before: substituted(pair.before, symbols),
          after: substituted(pair.after, symbols),
        })
      }
    }
  }

  pairs
}

// What a plain pair writes at this corner, or none if it doesn't match. The first column is locked.
fn writes_of(pair: Pair, cells: Picture, top: Int, left: Int) -> List<(Int, Int, Char)>? {
  var writes = List<(Int, Int, Char)>()
  for row in top..top + pair.before.height() {
    for column in left..left + pair.before.width {
      if not cells.has(row, column) { return none }
      wanted = pair.before.at(row - top, column - left)
      if wanted != '?' and wanted != cells.at(row, column) { return none }

      written = pair.after.at(row - top, column - left)
      if written != '?' { writes.push((row, column, written)) }
    }
  }

  changes = writes.filter(((row, column, symbol)) => cells.at(row, column) != symbol)
  if changes.is_empty() or changes.any(change => change.1 == 0) { none } else { writes }
}

fn source_of(start: Picture, pairs: [Pair], symmetry: Symmetry, listings: [Listing; 3]) -> Text {
  var lines: List<Text> = ["grid"] + start.lines().map(row => " {row}")
  lines += ["lock", " x...", " x...", " x...", "rule r: everywhere"]
  if symmetry.rotates { lines[8].add(", rotate") }
  if symmetry.mirrors { lines[8].add(", mirror") }
  for pair in pairs {
    lines += printout.pair_lines(pair).map(row => " {row}") + [""]
  }

  for at, symbol in name_symbols.char_list() { lines.push("let {symbol} = {listings[at].text}") }
  lines.join("\n")
}

test "names do what the plain pairs that they stand for would do, with one chance each" (
  listings: [Listing; 3],
  first: PairPlan,
  second: PairPlan?,
  symmetry: Symmetry,
  seed: Int,
) {
  var rng = random.new(seed)
  start = Picture.filled_by(3, 4, (_, _) => Char(grid_symbols[rng.below(3)]))
  drawn = [first, second else first].map(plan => plan.pair())
  program = parse(source_of(start, drawn, symmetry, listings))
  rule = program.rules()[0].value
  pairs = different_pairs(drawn, symmetry, listings)
  expect rule.variants.map(variant => variant.pair) == pairs

  var matches = Map<Patch, List<(Int, Int, Char)>>()
  for variant, pair in pairs {
    plain_pairs = spelled_out(pair, listings)
    for top in 0..3 {
      for left in 0..4 {
        if plain_pairs.filter_map(plain => writes_of(plain, start, top, left)).first()
            is some(writes) {
          matches[Patch { variant, top, left }] = writes
        }
      }
    }
  }

  expect find_matches(rule, program.grid) == matches.keys()

  var grid = program.grid, expected = start, written = Set<(Int, Int)>()
  for patch in rewrite.apply(rule, edit grid, edit rng) {
    for (row, column, symbol) in matches.get(patch) else panic("only matches are made") {
      expect not written.has((row, column))
      written.add((row, column))
      expected.put(row, column, symbol)
    }
  }

  expect grid.cells == expected
  expect matches.all((_, writes) => writes.any(((row, column, _)) => written.has((row, column))))
}
