// Why comparing two patterns tells whether their pairs are identical.
part of rule

import ../names { Names }
import ../pattern { Slot }
import ../picture { Picture }

proof fn patterns_tell_identity(a: Variant, b: Variant, names: Names) {
  require a.is_ready(names) and b.is_ready(names)
  claim (a.pattern == b.pattern) == a.pair.is_identical(b.pair, names)

  if a.pattern == b.pattern { equal_patterns_are_identical(a, b, names) }
  if a.pair.is_identical(b.pair, names) { identical_pairs_have_equal_patterns(a, b, names) }
}

proof fn equal_patterns_are_identical(a: Variant, b: Variant, names: Names) {
  require a.is_ready(names) and b.is_ready(names) and a.pattern == b.pattern
  claim a.pair.is_identical(b.pair, names)

  unfold a.is_ready(names)
  unfold b.is_ready(names)
  unfold a.pair.is_identical(b.pair, names)
  prove a.pattern.rows[0].size == a.pair.before.width
  prove a.pair.before.is_same_size(b.pair.before)
  prove every row in 0..a.pair.before.height(), column in 0..a.pair.before.width {
    is_renamed(a.pair.before.at(row, column), b.pair.before.at(row, column), a.pair, b.pair, names)
      and is_renamed(
        a.pair.after.at(row, column),
        b.pair.after.at(row, column),
        a.pair,
        b.pair,
        names,
      )
  } by {
    cell = a.pattern.rows[row][column]
    shared_slot_is_renamed(
      cell.wanted,
      a.pair.before.at(row, column),
      b.pair.before.at(row, column),
      a,
      b,
      names,
    )
    shared_slot_is_renamed(
      cell.written,
      a.pair.after.at(row, column),
      b.pair.after.at(row, column),
      a,
      b,
      names,
    )
  }
}

// Wherever the first has `from`, it has this slot. So the second has it too, and has `to` there.
proof fn shared_slot_is_renamed(
  slot: Slot,
  from: Char,
  to: Char,
  a: Variant,
  b: Variant,
  names: Names,
) {
  require a.is_ready(names) and b.is_ready(names) and a.pattern == b.pattern
  require a.pair.before.is_same_size(b.pair.before)
  require slot.is_for(from, a.pair.before, names) and slot.is_for(to, b.pair.before, names)
  claim is_renamed(from, to, a.pair, b.pair, names)

  unfold a.is_ready(names)
  unfold b.is_ready(names)
  if slot is :name(_) {
    prove every row in 0..a.pair.before.height(), column in 0..a.pair.before.width {
      (a.pair.before.at(row, column) == from) == (b.pair.before.at(row, column) == to)
    } by {
      here = a.pattern.rows[row][column].wanted
      prove here.is_for(a.pair.before.at(row, column), a.pair.before, names)
      prove here.is_for(b.pair.before.at(row, column), b.pair.before, names)
    }
  }
}

proof fn identical_pairs_have_equal_patterns(a: Variant, b: Variant, names: Names) {
  require a.is_ready(names) and b.is_ready(names) and a.pair.is_identical(b.pair, names)
  claim a.pattern == b.pattern

  unfold a.is_ready(names)
  unfold b.is_ready(names)
  unfold a.pair.is_identical(b.pair, names)
  prove every row in 0..a.pair.before.height(), column in 0..a.pair.before.width {
    a.pattern.rows[row][column] == b.pattern.rows[row][column]
  } by {
    (x, y) = (a.pattern.rows[row][column], b.pattern.rows[row][column])
    renamed_slots_are_equal(
      x.wanted,
      y.wanted,
      a.pair.before.at(row, column),
      b.pair.before.at(row, column),
      a.pair,
      b.pair,
      names,
    )
    renamed_slots_are_equal(
      x.written,
      y.written,
      a.pair.after.at(row, column),
      b.pair.after.at(row, column),
      a.pair,
      b.pair,
      names,
    )
  }

  prove every row in 0..a.pair.before.height() { a.pattern.rows[row] == b.pattern.rows[row] }
}

// Two names that are in the same places have the same first place.
proof fn renamed_slots_are_equal(
  x: Slot,
  y: Slot,
  from: Char,
  to: Char,
  a: Pair,
  b: Pair,
  names: Names,
) {
  require x.is_for(from, a.before, names) and y.is_for(to, b.before, names)
  require is_renamed(from, to, a, b, names)
  claim x == y

  if x is :name(first) and y is :name(second) {
    prove b.before.at(first.source.row, first.source.column) == to
    prove a.before.at(second.source.row, second.source.column) == from
  }
}
