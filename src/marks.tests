import ./grid { Grid }
import ./names { Names }
import ./program { Program }
import ./rule { Drawing, Mode, Pair, Rule, Symmetry }
import ./run { Run }
import ./sketches { sketch, sketch_rule, unlocked }

fn first_frame(rule: Rule, grid: Grid, seed: Int = 1) -> Run {
  var run = Run(Program { grid, steps: [:rule(Frozen.of(rule))] }, seed)
  _ = run.advance()
  run
}

test "each patch has the letter of the way that its rule faced" {
  run = first_frame(
    sketch_rule(:everywhere, "o.? > ?x?", Symmetry { mirrors: true }),
    unlocked("..o..# o..###"),
  )
  change = run.change else panic("the rule matches")

  // Two patches look at the top o, so it may have the small letter of either.
  expect draw(change, run.grid.cells).lines().map(line => line.replace("b", "a"))
    == [".BaA..", "aA...."]
  expect legend(change)
    == ["A = sketch (line 1), 2 patches", "B = sketch (line 1, mirrored), 1 patch"]
}

test "a patch at a corner is one patch, with its letters on every side" {
  rule = sketch_rule(:once, "ab c? > xb y?")
  run = first_frame(rule, unlocked("d.c ... b.a", wraps: true))
  change = run.change else panic("the rule matches")
  expect draw(change, run.grid.cells) == sketch("..A ... a.A")
  expect legend(change) == ["A = sketch (line 1), 1 patch"]
}

expect letter_for(25) == Letter { capital: 'Z', small: 'z' }
expect letter_for(26) == Letter { capital: '*', small: '+' }

test "a change is still marked when the alphabet has run out" {
  pairs = "abcdefghijklmnopqrstuvwxyz01".chars.map(symbol => "{symbol}. > #?").join(",")
  run = first_frame(sketch_rule(:everywhere, pairs), unlocked("z.0.1."))
  change = run.change else panic("the rule matches")
  expect draw(change, run.grid.cells).lines() == ["Zz*+*+"]
  expect legend(change) == ["Z", "*", "*"].map(mark => "{mark} = sketch (line 1), 1 patch")
}

table Symbol | char: Char {
  anything   | '?'
  sand       | 'o'
  air        | '.'
}

fn square(symbols: [Symbol; 4]) -> Picture {
  Picture.filled_by(2, 2, (row, column) => symbols[2 * row + column].char)
}

// The letters of the patches that look at this cell or write to it.
fn small_letters(change: Change, row: Int, column: Int) -> List<Char> {
  change.patches
    .filter(patch => {
      pair = change.rule.variants[patch.variant].pair
      (down, across) = (row - patch.top, column - patch.left)
      pair.before.has(down, across)
        and (pair.before.at(down, across), pair.after.at(down, across)) != ('?', '?')
    })
    .map(patch => Char("abcdefgh"[patch.variant]))
}

test "a cell has a capital just when it changed, and that's its writer's" (
  before: [Symbol; 4],
  after: [Symbol; 4],
  has_sand: [Bool; 20],
  mode: Mode,
  symmetry: Symmetry,
  seed: Int,
) {
  start =
    Picture.filled_by(4, 5, (row, column) => if has_sand[5 * row + column] { 'o' } else { '.' })
  pair = Pair { before: square(before), after: square(after) }
  rule = Rule("generated", mode, symmetry, [Drawing { pair, line: 1 }], Names {})
  run = first_frame(rule, Grid(start, sketch("x.... ..... ...x. .....")), seed)
  change = run.change else return

  map = draw(change, run.grid.cells)
  for row in 0..4 {
    for column in 0..5 {
      mark = map.at(row, column)
      symbol = run.grid.cells.at(row, column)
      expect (mark is 'A'..='Z') == (symbol != start.at(row, column))
      if mark is not 'A'..='Z' {
        small = small_letters(change, row, column)
        expect if small.is_empty() { mark == '.' } else { small.has(mark) }
        continue
      }

      variant = Int(mark) - Int(Char('A'))
      drawn = rule.variants[variant].pair.after
      expect change.patches.any(patch => {
        (down, across) = (row - patch.top, column - patch.left)
        patch.variant == variant and drawn.has(down, across) and drawn.at(down, across) == symbol
      })
    }
  }
}
