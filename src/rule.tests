import ./sketches { sketch_pair, sketch_rule }

const rotate = Symmetry { rotates: true }
const mirror = Symmetry { mirrors: true }
const both = Symmetry { rotates: true, mirrors: true }

fn pairs_of(pairs: Str, symmetry: Symmetry) -> List<Pair> {
  sketch_rule(:once, pairs, symmetry).variants.map(variant => variant.pair)
}

fn sketch_pairs(pairs: Str) -> List<Pair> { pairs.split(',').map(text => sketch_pair(text)) }

test "a rule faces only the ways that it asks for" {
  expect pairs_of("ab > cd", Symmetry {}) == sketch_pairs("ab > cd")
  expect pairs_of("ab > cd", mirror) == sketch_pairs("ab > cd, ba > dc")
  expect pairs_of("ab > cd", rotate) == sketch_pairs("ab > cd, a b > c d, ba > dc, b a > d c")
  expect pairs_of("ab cd > xx xx", both).size == 8
}

test "identical rotations count once" {
  expect pairs_of("a > b", both).size == 1
  expect pairs_of("aa aa > bb bb", both).size == 1
  expect pairs_of("aba > aca", both).size == 2
  expect pairs_of("ab ba > xx xx", both).size == 2
  expect pairs_of("ab > cd", both).size == 4
}

test "a symmetric before picture keeps the turns that have different after pictures" {
  expect pairs_of("aa > ab", rotate).size == 4
}

test "a rotation that's also drawn by hand counts once" {
  expect pairs_of("ab > cd, ba > dc, ab > cd", rotate) == pairs_of("ab > cd", rotate)
}

// In a sketch, G and H have one meaning and W has its opposite. X, Y and Z are `any`.
test "rotations in which names trade places count once, and the first is kept" {
  expect pairs_of("XY > YX", both) == sketch_pairs("XY > YX, X Y > Y X")
  expect pairs_of("GH > HG", both).size == 2
  expect pairs_of("GH XY > HG YX", both).size == 4
  expect pairs_of("XY Z. > XZ Y.", both).size == 4
  expect pairs_of("H. > .H, G. > .G", Symmetry {}) == sketch_pairs("H. > .H")
}

test "a renaming keeps each meaning, is one for one, and covers both pictures" {
  expect pairs_of("GW > WG", rotate).size == 4
  expect pairs_of("GT > TG", rotate).size == 4
  expect pairs_of("GH > GG", rotate).size == 4
  expect pairs_of("GG > .., GH > ..", Symmetry {}).size == 2
  expect pairs_of("XXY > ...", mirror).size == 2
}

// O stands for o alone.
test "a name is never identical to a wildcard or a plain character" {
  expect pairs_of("X? > ..", mirror).size == 2
  expect pairs_of("Oo > ..", mirror).size == 2
  expect pairs_of("X. > ?o, X. > Xo", Symmetry {}).size == 2
}
