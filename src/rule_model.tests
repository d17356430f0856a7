// Compares whole rules, from their text to the grid that they leave, with a slow model. It tries
// every choice of characters for the names and every renaming, and walks round joined edges a cell
// at a time.
import random
import ./matching { Patch, find_matches }
import ./parse { parse }
import ./picture { Picture }
import ./printout
import ./rewrite
import ./rule { Pair, Symmetry }
import ./sketches { sketch }

// Ways to finish a `let` line. Those with the same sense have the same meaning.
table Listing   | text: Str | sense: Int | allowed: Str {
  sand          | "o *"     | 0          | "o*"
  sand_again    | "* o *"   | 0          | "o*"
  sand_and_more | "o * %"   | 1          | "o*"
  not_air       | "not ."   | 2          | "o*"
  not_sand      | "not * o" | 3          | "."
  grain         | "o"       | 4          | "o"
  anything      | "any"     | 5          | "o*."
}

type Ink = Int where 0 <= it < 6

const name_symbols = "ABC"
const grid_symbols = "o*."
const pair_symbols = "ABC?o."
const renamings: List<Text> = ["ABC", "ACB", "BAC", "BCA", "CAB", "CBA"]

table Shape | height: Size | width: Size {
  domino    | 1            | 2
  bar       | 1            | 3
  square    | 2            | 2
}

data PairPlan { shape: Shape, before: [Ink; 4], after: [Ink; 4] }

// A name that would have nothing to write is drawn as a star.
fn PairPlan.pair(self) -> Pair {
  (height, width) = (@shape.height, @shape.width)
  before = Picture.filled_by(
    height,
    width,
    (row, column) => Char(pair_symbols[@before[row * width + column]]),
  )
  after = Picture.filled_by(height, width, (row, column) => {
    symbol = Char(pair_symbols[@after[row * width + column]])
    is_unmatched =
      name_symbols.chars.has(symbol) and not before.rows.any(drawn => drawn.has(symbol))
    if is_unmatched { '*' } else { symbol }
  })

  Pair { before, after }
}

// Puts these three characters in place of A, B and C.
fn substituted(drawn: Picture, symbols: Str) -> Picture {
  Picture.filled_by(drawn.height(), drawn.width, (row, column) => {
    symbol = drawn.at(row, column)
    if name_symbols.char_list().find(symbol) is some(at) { Char(symbols[at]) } else { symbol }
  })
}

fn is_renaming(from: Pair, to: Pair, listings: [Listing; 3]) -> Bool {
  renamings.any(symbols => {
    [0, 1, 2].all(at => listings[at].sense == listings[symbols[at] - 'A'].sense)
      and substituted(from.before, symbols) == to.before
      and substituted(from.after, symbols) == to.after
  })
}

fn different_pairs(drawn: [Pair], symmetry: Symmetry, listings: [Listing; 3]) -> List<Pair> {
  var kept = List<Pair>()
  for pair in drawn {
    mirrored = Pair { before: pair.before.mirrored(), after: pair.after.mirrored() }
    for start in [pair, mirrored].first_items(if symmetry.mirrors { 2 } else { 1 }) {
      var view = start
      for _ in 0..(if symmetry.rotates { 4 } else { 1 }) {
        if not kept.any(earlier => is_renaming(earlier, view, listings)) { kept.push(view) }
        view = Pair { before: view.before.turned(), after: view.after.turned() }
      }
    }
  }

  kept
}

// The plain pairs that she'd have had to draw by hand.
fn spelled_out(pair: Pair, listings: [Listing; 3]) -> List<Pair> {
  var pairs = List<Pair>()
  for a in listings[0].allowed.chars {
    for b in listings[1].allowed.chars {
      for c in listings[2].allowed.chars {
        symbols = "{a}{b}{c}"
        pairs.push(Pair {
          before: substituted(pair.before, symbols),
          after: substituted(pair.after, symbols),
        })
      }
    }
  }

  pairs
}

data Board { cells: Picture, locks: Picture, wraps: Bool }

// Takes steps along a row or a column. Where the grid wraps, the first cell comes after the last.
fn walk(from: Int, steps: Int, size: Int, wraps: Bool) -> Int? {
  var at = from
  for _ in 0..steps {
    if at == size - 1 and not wraps { return none }
    at = if at == size - 1 { 0 } else { at + 1 }
  }

  at
}

// What a plain pair writes at this corner, or none if it doesn't match.
fn writes_of(pair: Pair, board: Board, top: Int, left: Int) -> List<(Int, Int, Char)>? {
  cells = board.cells
  var writes = List<(Int, Int, Char)>(), covered = Set<(Int, Int)>()
  for down in 0..pair.before.height() {
    for across in 0..pair.before.width {
      row = try walk(top, down, cells.height(), board.wraps)
      column = try walk(left, across, cells.width, board.wraps)
      if covered.has((row, column)) { return none }
      covered.add((row, column))

      wanted = pair.before.at(down, across)
      if wanted != '?' and wanted != cells.at(row, column) { return none }

      written = pair.after.at(down, across)
      if written != '?' { writes.push((row, column, written)) }
    }
  }

  changes = writes.filter(((row, column, symbol)) => cells.at(row, column) != symbol)
  if changes.is_empty() or changes.any(((row, column, _)) => board.locks.at(row, column) == 'x') {
    none
  } else {
    writes
  }
}

fn source_of(board: Board, pairs: [Pair], symmetry: Symmetry, listings: [Listing; 3]) -> Text {
  var heading = "rule r: everywhere"
  if symmetry.rotates { heading.add(", rotate") }
  if symmetry.mirrors { heading.add(", mirror") }

  var lines: List<Text> = ["grid"] + board.cells.lines().map(row => " {row}")
  lines += ["lock"] + board.locks.lines().map(row => " {row}")
  if board.wraps { lines.push("wrap") }
  lines.push(heading)
  for pair in pairs {
    lines += printout.pair_lines(pair).map(row => " {row}") + [""]
  }

  for at, symbol in name_symbols.char_list() { lines.push("let {symbol} = {listings[at].text}") }
  lines.join("\n")
}

fn expect_model_agrees(
  board: Board,
  drawn: [Pair],
  symmetry: Symmetry,
  listings: [Listing; 3],
  edit rng: random.Rng,
) {
  program = parse(source_of(board, drawn, symmetry, listings))
  rule = program.rules()[0].value
  pairs = different_pairs(drawn, symmetry, listings)
  expect rule.variants.map(variant => variant.pair) == pairs

  var matches = Map<Patch, List<(Int, Int, Char)>>()
  for variant, pair in pairs {
    plain_pairs = spelled_out(pair, listings)
    for top in 0..board.cells.height() {
      for left in 0..board.cells.width {
        if plain_pairs.filter_map(plain => writes_of(plain, board, top, left)).first()
            is some(writes) {
          matches[Patch { variant, top, left }] = writes
        }
      }
    }
  }

  expect find_matches(rule, program.grid) == matches.keys()

  var grid = program.grid, expected = board.cells, written = Set<(Int, Int)>()
  for patch in rewrite.apply(rule, edit grid, edit rng) {
    for (row, column, symbol) in matches.get(patch) else panic("only matches are made") {
      expect not written.has((row, column))
      written.add((row, column))
      expected.put(row, column, symbol)
    }
  }

  expect grid.cells == expected
  expect matches.all((_, writes) => writes.any(((row, column, _)) => written.has((row, column))))
}

test "names do what the plain pairs that they stand for would do, with one chance each" (
  listings: [Listing; 3],
  first: PairPlan,
  second: PairPlan?,
  symmetry: Symmetry,
  seed: Int,
) {
  var rng = random.new(seed)
  cells = Picture.filled_by(3, 4, (_, _) => Char(grid_symbols[rng.below(3)]))
  board = Board { cells, locks: sketch("x... x... x..."), wraps: false }
  drawn = [first, second else first].map(plan => plan.pair())
  expect_model_agrees(board, drawn, symmetry, listings, edit rng)
}

// It's often smaller than a pair.
fn wrapping_board(edit rng: random.Rng) -> Board {
  (height, width) = (1 + rng.below(4), 1 + rng.below(4))
  cells = Picture.filled_by(height, width, (_, _) => Char(grid_symbols[rng.below(3)]))
  locks = Picture.filled_by(height, width, (_, _) => if rng.below(5) == 0 { 'x' } else { '.' })
  Board { cells, locks, wraps: true }
}

test "with wrap, a rule does what walking round the edges would do" (
  listings: [Listing; 3],
  plans: [PairPlan; 2],
  symmetry: Symmetry,
  seed: Int,
) {
  var rng = random.new(seed)
  for _ in 0..4 {
    board = wrapping_board(edit rng)
    expect_model_agrees(board, plans.map(plan => plan.pair()), symmetry, listings, edit rng)
  }
}

// Moves the bottom rows to the top, and the last columns to the front.
fn slid(drawn: Picture, down: Int, across: Int) -> Picture {
  (row, column) = (drawn.height() - down, drawn.width - across)
  rows = (drawn.rows[row..] + drawn.rows[..row]).map(line => line[column..] + line[..column])
  Picture.of(rows) else panic("it's still a rectangle")
}

test "sliding a grid and its locks round slides its matches" (
  listings: [Listing; 3],
  plan: PairPlan,
  symmetry: Symmetry,
  seed: Int,
) {
  var rng = random.new(seed)
  board = wrapping_board(edit rng)
  (height, width) = (board.cells.height(), board.cells.width)
  (down, across) = (rng.below(height), rng.below(width))
  moved = Board {
    ..board,
    cells: slid(board.cells, down, across),
    locks: slid(board.locks, down, across),
  }

  matches = [board, moved].map(start => {
    program = parse(source_of(start, [plan.pair()], symmetry, listings))
    find_matches(program.rules()[0].value, program.grid)
  })

  expect matches[1].size == matches[0].size
  for patch in matches[0] {
    (top, left) = ((patch.top + down) % height, (patch.left + across) % width)
    expect matches[1].has(Patch { ..patch, top, left })
  }
}
