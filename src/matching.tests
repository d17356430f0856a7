import ./rule { Symmetry }
import ./sketches { sketch, sketch_rule, unlocked }

fn corners(pairs: Str, grid: Grid, rotates: Bool = false) -> List<(Size, Size)> {
  find_matches(sketch_rule(:once, pairs, Symmetry { rotates }), grid)
    .map(patch => (patch.top, patch.left))
}

test "matches may overlap, and don't cross or wrap around an edge" {
  expect corners("aa > bb", unlocked("aaa a.a")) == [(0, 0), (0, 1)]
  expect corners("a? > b?", unlocked(".a a.")) == [(1, 0)]
  expect corners("aaa aaa aaa > bbb bbb bbb", unlocked("a")) == []
}

test "a replacement that would change nothing isn't a match" {
  expect corners("? > a", unlocked("aba")) == [(0, 1)]
  expect corners("a > ?", unlocked("aba")) == []
}

test "a rule can see a locked cell and redraw it, but can't change it" {
  locked_right = Grid(sketch("ab"), sketch(".x"))
  expect corners("ab > ba", locked_right) == []
  expect corners("ab > c?", locked_right) == [(0, 0)]
  expect corners("ab > cb", locked_right) == [(0, 0)]
}

test "rotations that differ only in where a wildcard lies each match" {
  expect corners("a? > b?", unlocked("... .a. ..."), rotates: true).size == 4
}

test "a symmetric pattern matches once at each place" {
  expect corners("a > b", unlocked("a"), rotates: true) == [(0, 0)]
  expect corners("aa > bb", unlocked("aa"), rotates: true) == [(0, 0)]
}

test "a name matches its characters, and the same one wherever it is" {
  expect corners("G > x", unlocked("o.*#")) == [(0, 0), (0, 2)]
  expect corners("W > x", unlocked("o.*#")) == [(0, 1), (0, 3)]
  expect corners("GG > xx", unlocked("oo**..")) == [(0, 0), (0, 2)]
  expect corners("GH > xx", unlocked("oo**..")) == [(0, 0), (0, 1), (0, 2)]
}

test "a change, even to a locked cell, goes by the actual characters" {
  expect corners("XY > YX", unlocked("aab")) == [(0, 1)]
  expect corners("G > o", unlocked("o*")) == [(0, 1)]
  expect corners("XY. > YXx", Grid(sketch("aa. ab."), sketch("x.. x.."))) == [(0, 0)]
}

test "where the grid wraps, a patch may run over an edge, or over two at a corner" {
  expect corners("aa > bb", unlocked("aaa a.a", wraps: true)) == [(0, 0), (0, 1), (0, 2), (1, 2)]
  expect corners("a b > x y", unlocked("b . a", wraps: true)) == [(2, 0)]
  expect corners("ab cd > xx xx", unlocked("d.c ... b.a", wraps: true)) == [(2, 2)]
  expect corners("a? > b?", unlocked("a.. ... ...", wraps: true), rotates: true).size == 4
}

test "a row carries on from its own start, and not from the next row's" {
  expect corners("ab > xy", unlocked("..a b..", wraps: true)) == []
}

test "names, locks and the need for a change all reach over an edge" {
  expect corners("GG > xx", unlocked("o.o o.*", wraps: true)) == [(0, 2)]
  expect corners("a? > ?b", unlocked("b.a ..a", wraps: true)) == [(1, 2)]

  locked_left = Grid(sketch("b.a"), sketch("x.."), wraps: true)
  expect corners("ab > ba", locked_left) == []
  expect corners("ab > cb", locked_left) == [(0, 2)]
}

test "a picture that's wider or taller than a grid that wraps never matches" {
  (pair, rows) = each(
    ("abab? > x????", "ab"),
    ("abb > x??", "ab"),
    ("aba > xyz", "ab"),
    ("aba > a?x", "ab"),
    ("aba > x?a", "ab"),
    ("a a > x y", "aa"),
    ("aa aa > x? ?y", "a"),
    ("aaa aaa aaa > ??? ?b? ???", "a"),
    (".G? > G?o", ".* .o"),
  )
  expect corners(pair, unlocked(rows, wraps: true)) == []
}

test "a pair's other facings still match" {
  expect corners("o. > .o", unlocked("o..", wraps: true), rotates: true) == [(0, 0), (0, 2)]
  expect corners("o? > x?", unlocked("o . .", wraps: true), rotates: true) == [(0, 0), (2, 0)]
}

test "a picture that's as large as a grid that wraps has a patch at each corner" {
  expect corners("aa > bb", unlocked("aa", wraps: true)) == [(0, 0), (0, 1)]
}
