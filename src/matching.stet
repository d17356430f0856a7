// Finds the places where a rule could be applied. specs/matching.stet says what a match is.
part specs/matching, proofs/matching

import ./grid { Grid }
import ./picture { wildcard }
import ./rule { Rule }

// One of a rule's variants, with its top left corner on this cell of the grid.
pub data Patch { variant: Size, top: Size, left: Size }

pub fn find_matches(rule: Rule, grid: Grid) -> List<Patch> {
  // Every match is listed exactly once, so each gets one chance.
  claim every patch in result { patch.matches(rule, grid) }
  claim every patch: Patch {
    if patch.matches(rule, grid) { result.has(patch) }
  }

  claim every j in 0..result.size, i in 0..j { result[i] != result[j] }

  var patches = List<Patch>()
  for variant in 0..rule.variants.size {
    before = rule.variants[variant].pair.before
    if before.height() > grid.cells.height() or before.width > grid.cells.width { continue }

    // Unless the grid wraps, a corner needs room for the rest of its picture.
    (below, beside) = if grid.wraps { (0, 0) } else { (before.height() - 1, before.width - 1) }
    for top in 0..grid.cells.height() - below {
      for left in 0..grid.cells.width - beside {
        invariant lists_matches_before(patches, rule, grid, variant, top, left)

        if matches_at(grid, rule, variant, top, left) { patches.push(Patch { variant, top, left }) }
      }
    }
  }

  patches
}

fn matches_at(grid: Grid, rule: Rule, variant: Size, top: Size, left: Size) -> Bool {
  require variant < rule.variants.size
  proved require lies_on(grid, rule.variants[variant].pair.before, top, left)
  claim result == is_match(grid, rule.variants[variant].pair, rule.names, top, left)

  spec pair = rule.variants[variant].pair
  proof unfold rule.variants[variant].is_ready(rule.names)

  // Plain characters rule out the most places for the least work, so they go first.
  rows = rule.variants[variant].pattern.rows
  for row, pattern_row in rows {
    for column, cell in pattern_row {
      if cell.wanted is :plain(wanted)
          and wanted != grid.cells.at_wrapped(top + row, left + column) {
        prove not fits(grid, pair, rule.names, top, left, row, column)
        return false
      }
    }
  }

  var changes = false
  for row, pattern_row in rows {
    for column, cell in pattern_row {
      invariant every down in 0..pair.before.height(), across in 0..pair.before.width {
        if (down, across) < (row, column) { fits(grid, pair, rule.names, top, left, down, across) }
      }

      invariant changes == any down in 0..pair.before.height(), across in 0..pair.before.width {
        (down, across) < (row, column)
          and changes_cell(grid, pair, rule.names, top, left, down, across)
      }

      prove cell.wanted.is_for(pair.before.at(row, column), pair.before, rule.names)
      prove cell.written.is_for(pair.after.at(row, column), pair.before, rule.names)
      place = grid.cells.wrapped(top + row, left + column)
      found = grid.cells.at(place.row, place.column)
      if not cell.wanted.accepts(found, grid.cells, top, left) { return false }

      written = cell.written.symbol(grid.cells, top, left)
      if written != wildcard and written != found {
        if not grid.can_hold(place.row, place.column, written) { return false }
        changes = true
      }
    }
  }

  changes
}
