// Why the search lists each match once, and why sliding a grid that wraps only slides its matches.
part of matching

import ../grid { Grid }
import ../names { Names }
import ../picture { Picture, modulo }
import ../rule { Pair }

// What `find_matches` has found by the time that it reaches this variant and corner.
spec fn lists_matches_before(
  patches: [Patch],
  rule: Rule,
  grid: Grid,
  variant: Int,
  top: Int,
  left: Int,
) -> Bool {
  every patch in patches {
    patch.matches(rule, grid) and patch.is_before(variant, top, left)
  }
    and every patch: Patch {
      if patch.matches(rule, grid) and patch.is_before(variant, top, left) { patches.has(patch) }
    }
    and every j in 0..patches.size, i in 0..j { patches[i] != patches[j] }
}

spec fn Patch.is_before(self, variant: Int, top: Int, left: Int) -> Bool {
  (@variant, @top, @left) < (variant, top, left)
}

// The pair has the same character under each of its cells, at one corner as at the other.
spec fn has_same_view(pair: Pair, one: Picture, other: Picture, a: Patch, b: Patch) -> Bool {
  every row in 0..pair.before.height(), column in 0..pair.before.width {
    one.at_wrapped(a.top + row, a.left + column) == other.at_wrapped(b.top + row, b.left + column)
  }
}

proof fn sliding_keeps_the_view(
  slide: Slide,
  pair: Pair,
  from: Picture,
  to: Picture,
  a: Patch,
  b: Patch,
) {
  require slide.moves_picture(from, to) and slide.moves_patch(a, b, from)
  claim has_same_view(pair, from, to, a, b)

  prove every row in 0..pair.before.height(), column in 0..pair.before.width {
    from.at_wrapped(a.top + row, a.left + column) == to.at_wrapped(b.top + row, b.left + column)
  } by {
    steps_commute(a.top, row, slide.down, from.height())
    steps_commute(a.left, column, slide.across, from.width)
  }
}

proof fn same_view_matches(pair: Pair, names: Names, one: Grid, other: Grid, a: Patch, b: Patch) {
  require other.wraps and other.cells.is_same_size(one.cells) and other.cells.has(b.top, b.left)
  require has_same_view(pair, one.cells, other.cells, a, b)
  require has_same_view(pair, one.locks.value, other.locks.value, a, b)
  require is_match(one, pair, names, a.top, a.left)
  claim is_match(other, pair, names, b.top, b.left)

  (height, width) = (pair.before.height(), pair.before.width)
  prove every row in 0..height, column in 0..width {
    fits(one, pair, names, a.top, a.left, row, column)
      == fits(other, pair, names, b.top, b.left, row, column)
  }

  prove every row in 0..height, column in 0..width {
    changes_cell(one, pair, names, a.top, a.left, row, column)
      == changes_cell(other, pair, names, b.top, b.left, row, column)
  }
}

proof fn wrapping_early_is_harmless(index: Int, steps: Int, size: Int) {
  require size > 0
  claim modulo(modulo(index, size) + steps, size) == modulo(index + steps, size)

  unfold modulo(index, size)
  unfold modulo(index + steps, size)
  unfold modulo(modulo(index, size) + steps, size)
}

proof fn steps_commute(from: Int, first: Int, second: Int, size: Int) {
  require size > 0
  claim modulo(modulo(from + first, size) + second, size)
    == modulo(modulo(from + second, size) + first, size)

  wrapping_early_is_harmless(from + first, second, size)
  wrapping_early_is_harmless(from + second, first, size)
}
