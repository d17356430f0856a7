// Why comparing two patterns tells whether their pairs are identical.
part of rule

import ../names { Names }
import ../pattern { Slot }

proof fn patterns_tell_identity(a: Variant, b: Variant, names: Names) {
  require a.is_ready(names) and b.is_ready(names)
  claim (a.pattern == b.pattern) == a.pair.is_identical(b.pair, names)

  if a.pair.is_identical(b.pair, names) { identical_pairs_have_equal_patterns(a, b, names) }
}

proof fn identical_pairs_have_equal_patterns(a: Variant, b: Variant, names: Names) {
  require a.is_ready(names) and b.is_ready(names) and a.pair.is_identical(b.pair, names)
  claim a.pattern == b.pattern

  prove every row in 0..a.pair.before.height(), column in 0..a.pair.before.width {
    a.pattern.rows[row][column] == b.pattern.rows[row][column]
  } by {
    (x, y) = (a.pattern.rows[row][column], b.pattern.rows[row][column])
    renamed_slots_are_equal(
      x.wanted,
      y.wanted,
      a.pair.before.at(row, column),
      b.pair.before.at(row, column),
      a.pair,
      b.pair,
      names,
    )
    renamed_slots_are_equal(
      x.written,
      y.written,
      a.pair.after.at(row, column),
      b.pair.after.at(row, column),
      a.pair,
      b.pair,
      names,
    )
  }
}

// Two names that are in the same places have the same first place.
proof fn renamed_slots_are_equal(
  x: Slot,
  y: Slot,
  from: Char,
  to: Char,
  a: Pair,
  b: Pair,
  names: Names,
) {
  require x.is_for(from, a.before, names) and y.is_for(to, b.before, names)
  require is_renamed(from, to, a, b, names)
  claim x == y
}
