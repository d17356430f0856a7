import ./sketches { sketch_pair, sketch_rule }

const rotate = Symmetry { rotates: true }
const mirror = Symmetry { mirrors: true }
const both = Symmetry { rotates: true, mirrors: true }

fn pairs_of(pairs: Str, symmetry: Symmetry) -> List<Pair> {
  sketch_rule(:once, pairs, symmetry).variants.map(variant => variant.pair)
}

fn sketch_pairs(pairs: Str) -> List<Pair> { pairs.split(',').map(text => sketch_pair(text)) }

test "a rule faces only the ways that it asks for" {
  expect pairs_of("ab > cd", Symmetry {}) == sketch_pairs("ab > cd")
  expect pairs_of("ab > cd", mirror) == sketch_pairs("ab > cd, ba > dc")
  expect pairs_of("ab > cd", rotate) == sketch_pairs("ab > cd, a b > c d, ba > dc, b a > d c")
  expect pairs_of("ab cd > xx xx", both).size == 8
}

test "identical rotations count once" {
  expect pairs_of("a > b", both).size == 1
  expect pairs_of("aa aa > bb bb", both).size == 1
  expect pairs_of("aba > aca", both).size == 2
  expect pairs_of("ab ba > xx xx", both).size == 2
  expect pairs_of("ab > cd", both).size == 4
}

test "a symmetric before picture keeps the turns that have different after pictures" {
  expect pairs_of("aa > ab", rotate).size == 4
}

test "a rotation that's also drawn by hand counts once" {
  expect pairs_of("ab > cd, ba > dc, ab > cd", rotate) == pairs_of("ab > cd", rotate)
}
