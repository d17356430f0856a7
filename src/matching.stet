// Finds the places where a rule could be applied.
import ./grid { Grid }
import ./picture { wildcard }
import ./rule { Pair, Rule }

// One of a rule's variants, with its top left corner on this cell of the grid.
pub data Patch { variant: Size, top: Size, left: Size }

// The pair lies inside the grid, sees its before picture there, changes no locked cell, and changes
// something. Without that last part, a group that repeats could go on forever doing nothing.
pub spec fn is_match(grid: Grid, pair: Pair, top: Int, left: Int) -> Bool {
  height = pair.before.height()
  width = pair.before.width
  0 <= top <= grid.cells.height() - height
    and 0 <= left <= grid.cells.width - width
    and every row in 0..height, column in 0..width {
      wanted = pair.before.at(row, column)
      written = pair.after.at(row, column)
      (wanted == wildcard or wanted == grid.cells.at(top + row, left + column))
        and (written == wildcard or grid.can_hold(top + row, left + column, written))
    }
    and any row in 0..height, column in 0..width {
      written = pair.after.at(row, column)
      written != wildcard and written != grid.cells.at(top + row, left + column)
    }
}

pub spec fn Patch.matches(self, rule: Rule, grid: Grid) -> Bool {
  @variant < rule.variants.size and is_match(grid, rule.variants[@variant].pair, @top, @left)
}

pub spec fn has_match(rule: Rule, grid: Grid) -> Bool {
  opaque

  any patch: Patch { patch.matches(rule, grid) }
}

fn matches_at(grid: Grid, pair: Pair, top: Size, left: Size) -> Bool {
  require top + pair.before.height() <= grid.cells.height()
  require left + pair.before.width <= grid.cells.width
  claim result == is_match(grid, pair, top, left)

  var changes = false
  for row in 0..pair.before.height() {
    for column in 0..pair.before.width {
      found = grid.cells.at(top + row, left + column)
      wanted = pair.before.at(row, column)
      if wanted != wildcard and wanted != found { return false }

      written = pair.after.at(row, column)
      if written != wildcard and written != found {
        if not grid.can_hold(top + row, left + column, written) { return false }
        changes = true
      }
    }
  }

  changes
}

pub fn find_matches(rule: Rule, grid: Grid) -> List<Patch> {
  // Every match is listed exactly once, so each gets one chance.
  claim every patch in result { patch.matches(rule, grid) }
  claim every patch: Patch {
    if patch.matches(rule, grid) { result.has(patch) }
  }

  claim every j in 0..result.size, i in 0..j { result[i] != result[j] }

  var patches = List<Patch>()
  for variant in 0..rule.variants.size {
    pair = rule.variants[variant].pair
    for top in 0..grid.cells.height() - pair.before.height() + 1 {
      for left in 0..grid.cells.width - pair.before.width + 1 {
        invariant lists_matches_before(patches, rule, grid, variant, top, left)

        if matches_at(grid, pair, top, left) { patches.push(Patch { variant, top, left }) }
      }
    }
  }

  patches
}

// What `find_matches` has found by the time that it reaches this variant and corner.
spec fn lists_matches_before(
  patches: [Patch],
  rule: Rule,
  grid: Grid,
  variant: Int,
  top: Int,
  left: Int,
) -> Bool {
  every patch in patches {
    patch.matches(rule, grid) and patch.is_before(variant, top, left)
  }
    and every patch: Patch {
      if patch.matches(rule, grid) and patch.is_before(variant, top, left) { patches.has(patch) }
    }
    and every j in 0..patches.size, i in 0..j { patches[i] != patches[j] }
}

spec fn Patch.is_before(self, variant: Int, top: Int, left: Int) -> Bool {
  (@variant, @top, @left) < (variant, top, left)
}
