// Finds the places where a rule could be applied.
part proofs/matching

import ./grid { Grid }
import ./names { Names }
import ./picture { Picture, Place, modulo, wildcard }
import ./rule { Pair, Rule }

// One of a rule's variants, with its top left corner on this cell of the grid.
pub data Patch { variant: Size, top: Size, left: Size }

// What a character of the pair comes to when the pair lies at this corner. A name is the character
// that's under it in the before picture, and any other is itself.
pub spec fn filled_in(
  symbol: Char,
  pair: Pair,
  names: Names,
  cells: Picture,
  top: Int,
  left: Int,
) -> Char {
  if names.has(symbol) and pair.before.find(symbol) is some(place) {
    return cells.at_wrapped(top + place.row, left + place.column)
  }

  symbol
}

// The corner is on the grid, and the picture is no wider or taller than the grid. It only runs over
// an edge if the grid wraps.
spec fn lies_on(grid: Grid, drawn: Picture, top: Int, left: Int) -> Bool {
  grid.cells.has(top, left)
    and drawn.height() <= grid.cells.height()
    and drawn.width <= grid.cells.width
    and (grid.wraps
      or (top + drawn.height() <= grid.cells.height() and left + drawn.width <= grid.cells.width))
}

// The pair lies on the grid, sees its before picture there, changes no locked cell, and changes
// something. Without that last part, a group that repeats could go on forever doing nothing.
pub spec fn is_match(grid: Grid, pair: Pair, names: Names, top: Int, left: Int) -> Bool {
  height = pair.before.height()
  width = pair.before.width
  lies_on(grid, pair.before, top, left)
    and every row in 0..height, column in 0..width {
      fits(grid, pair, names, top, left, row, column)
    }
    and any row in 0..height, column in 0..width {
      changes_cell(grid, pair, names, top, left, row, column)
    }
}

// This cell of the pair sees what it wants, and any lock allows what it writes.
spec fn fits(
  grid: Grid,
  pair: Pair,
  names: Names,
  top: Int,
  left: Int,
  row: Int,
  column: Int,
) -> Bool {
  if not (pair.before.has(row, column) and grid.cells.has(top, left)) { return false }

  place = grid.cells.wrapped(top + row, left + column)
  found = grid.cells.at(place.row, place.column)
  wanted = pair.before.at(row, column)
  written = filled_in(pair.after.at(row, column), pair, names, grid.cells, top, left)
  (wanted == wildcard
      or (names.stands_for(wanted, found)
        and found == filled_in(wanted, pair, names, grid.cells, top, left)))
    and (written == wildcard or grid.can_hold(place.row, place.column, written))
}

spec fn changes_cell(
  grid: Grid,
  pair: Pair,
  names: Names,
  top: Int,
  left: Int,
  row: Int,
  column: Int,
) -> Bool {
  if not (pair.before.has(row, column) and grid.cells.has(top, left)) { return false }

  written = filled_in(pair.after.at(row, column), pair, names, grid.cells, top, left)
  written != wildcard and written != grid.cells.at_wrapped(top + row, left + column)
}

pub spec fn Patch.matches(self, rule: Rule, grid: Grid) -> Bool {
  @variant < rule.variants.size
    and is_match(grid, rule.variants[@variant].pair, rule.names, @top, @left)
}

pub spec fn has_match(rule: Rule, grid: Grid) -> Bool {
  opaque

  any patch: Patch { patch.matches(rule, grid) }
}

// Different cells of a pair, even its wildcards, always lie on different cells of the grid.
pub proof fn no_cell_is_covered_twice(rule: Rule, grid: Grid, patch: Patch, a: Place, b: Place) {
  require patch.matches(rule, grid)

  spec drawn = rule.variants[patch.variant].pair.before

  require drawn.has(a.row, a.column) and drawn.has(b.row, b.column) and a != b

  claim grid.cells.wrapped(patch.top + a.row, patch.left + a.column)
    != grid.cells.wrapped(patch.top + b.row, patch.left + b.column)
}

// How far something is slid round. Either number may be negative, or more than the grid's size.
pub data Slide { down: Int, across: Int }

pub spec fn Slide.moves_picture(self, from: Picture, to: Picture) -> Bool {
  to.is_same_size(from) and every row in 0..from.height(), column in 0..from.width {
    to.at(modulo(row + @down, to.height()), modulo(column + @across, to.width))
      == from.at(row, column)
  }
}

pub spec fn Slide.moves_grid(self, from: Grid, to: Grid) -> Bool {
  from.wraps
    and to.wraps
    and @moves_picture(from.cells, to.cells)
    and @moves_picture(from.locks.value, to.locks.value)
}

pub spec fn Slide.moves_patch(self, from: Patch, to: Patch, area: Picture) -> Bool {
  area.has(from.top, from.left)
    and to.variant == from.variant
    and to.top == modulo(from.top + @down, area.height())
    and to.left == modulo(from.left + @across, area.width)
}

// If a grid that wraps is slid round with its locks, the same patches match, slid with it.
pub proof fn no_place_is_special(
  slide: Slide,
  rule: Rule,
  grid: Grid,
  slid: Grid,
  patch: Patch,
  moved: Patch,
) {
  require slide.moves_grid(grid, slid) and slide.moves_patch(patch, moved, grid.cells)
  claim patch.matches(rule, grid) == moved.matches(rule, slid)

  if patch.variant < rule.variants.size {
    pair = rule.variants[patch.variant].pair
    sliding_keeps_the_view(slide, pair, grid.cells, slid.cells, patch, moved)
    sliding_keeps_the_view(slide, pair, grid.locks.value, slid.locks.value, patch, moved)
    if patch.matches(rule, grid) {
      same_view_matches(pair, rule.names, grid, slid, patch, moved)
    }

    if moved.matches(rule, slid) {
      same_view_matches(pair, rule.names, slid, grid, moved, patch)
    }
  }
}

fn matches_at(grid: Grid, rule: Rule, variant: Size, top: Size, left: Size) -> Bool {
  require variant < rule.variants.size
  proved require lies_on(grid, rule.variants[variant].pair.before, top, left)
  claim result == is_match(grid, rule.variants[variant].pair, rule.names, top, left)

  spec pair = rule.variants[variant].pair
  proof unfold rule.variants[variant].is_ready(rule.names)

  // Plain characters rule out the most places for the least work, so they go first.
  rows = rule.variants[variant].pattern.rows
  for row, cells in rows {
    for column, cell in cells {
      if cell.wanted is :plain(wanted)
          and wanted != grid.cells.at_wrapped(top + row, left + column) {
        prove not fits(grid, pair, rule.names, top, left, row, column)
        return false
      }
    }
  }

  var changes = false
  for row, cells in rows {
    for column, cell in cells {
      invariant every down in 0..pair.before.height(), across in 0..pair.before.width {
        if (down, across) < (row, column) { fits(grid, pair, rule.names, top, left, down, across) }
      }

      invariant changes == any down in 0..pair.before.height(), across in 0..pair.before.width {
        (down, across) < (row, column)
          and changes_cell(grid, pair, rule.names, top, left, down, across)
      }

      prove cell.wanted.is_for(pair.before.at(row, column), pair.before, rule.names)
      prove cell.written.is_for(pair.after.at(row, column), pair.before, rule.names)
      place = grid.cells.wrapped(top + row, left + column)
      found = grid.cells.at(place.row, place.column)
      if not cell.wanted.accepts(found, grid.cells, top, left) { return false }

      written = cell.written.symbol(grid.cells, top, left)
      if written != wildcard and written != found {
        if not grid.can_hold(place.row, place.column, written) { return false }
        changes = true
      }
    }
  }

  changes
}

pub fn find_matches(rule: Rule, grid: Grid) -> List<Patch> {
  // Every match is listed exactly once, so each gets one chance.
  claim every patch in result { patch.matches(rule, grid) }
  claim every patch: Patch {
    if patch.matches(rule, grid) { result.has(patch) }
  }

  claim every j in 0..result.size, i in 0..j { result[i] != result[j] }

  var patches = List<Patch>()
  for variant in 0..rule.variants.size {
    before = rule.variants[variant].pair.before
    if before.height() > grid.cells.height() or before.width > grid.cells.width { continue }

    // Unless the grid wraps, a corner needs room for the rest of its picture.
    (below, beside) = if grid.wraps { (0, 0) } else { (before.height() - 1, before.width - 1) }
    for top in 0..grid.cells.height() - below {
      for left in 0..grid.cells.width - beside {
        invariant lists_matches_before(patches, rule, grid, variant, top, left)

        if matches_at(grid, rule, variant, top, left) { patches.push(Patch { variant, top, left }) }
      }
    }
  }

  patches
}

// What `find_matches` has found by the time that it reaches this variant and corner.
spec fn lists_matches_before(
  patches: [Patch],
  rule: Rule,
  grid: Grid,
  variant: Int,
  top: Int,
  left: Int,
) -> Bool {
  every patch in patches {
    patch.matches(rule, grid) and patch.is_before(variant, top, left)
  }
    and every patch: Patch {
      if patch.matches(rule, grid) and patch.is_before(variant, top, left) { patches.has(patch) }
    }
    and every j in 0..patches.size, i in 0..j { patches[i] != patches[j] }
}

spec fn Patch.is_before(self, variant: Int, top: Int, left: Int) -> Bool {
  (@variant, @top, @left) < (variant, top, left)
}
