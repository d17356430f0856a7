// What it means for a patch to match, and what follows from that. None of this runs.
part of matching

import ../grid { Grid }
import ../names { Names }
import ../picture { Picture, Place, modulo, wildcard }
import ../rule { Pair, Rule }

// What a character of the pair comes to when the pair lies at this corner. A name is the character
// that's under it in the before picture, and any other is itself.
pub spec fn filled_in(
  symbol: Char,
  pair: Pair,
  names: Names,
  cells: Picture,
  top: Int,
  left: Int,
) -> Char {
  if names.has(symbol) and pair.before.find(symbol) is some(place) {
    return cells.at_wrapped(top + place.row, left + place.column)
  }

  symbol
}

// The corner is on the grid, and the picture is no wider or taller than the grid. It only runs over
// an edge if the grid wraps.
spec fn lies_on(grid: Grid, drawn: Picture, top: Int, left: Int) -> Bool {
  grid.cells.has(top, left)
    and drawn.height() <= grid.cells.height()
    and drawn.width <= grid.cells.width
    and (grid.wraps
      or (top + drawn.height() <= grid.cells.height() and left + drawn.width <= grid.cells.width))
}

// The pair lies on the grid, sees its before picture there, changes no locked cell, and changes
// something. Without that last part, a group that repeats could go on forever doing nothing.
pub spec fn is_match(grid: Grid, pair: Pair, names: Names, top: Int, left: Int) -> Bool {
  height = pair.before.height()
  width = pair.before.width
  lies_on(grid, pair.before, top, left)
    and every row in 0..height, column in 0..width {
      fits(grid, pair, names, top, left, row, column)
    }
    and any row in 0..height, column in 0..width {
      changes_cell(grid, pair, names, top, left, row, column)
    }
}

// This cell of the pair sees what it wants, and any lock allows what it writes.
spec fn fits(
  grid: Grid,
  pair: Pair,
  names: Names,
  top: Int,
  left: Int,
  row: Int,
  column: Int,
) -> Bool {
  if not (pair.before.has(row, column) and grid.cells.has(top, left)) { return false }

  place = grid.cells.wrapped(top + row, left + column)
  found = grid.cells.at(place.row, place.column)
  wanted = pair.before.at(row, column)
  written = filled_in(pair.after.at(row, column), pair, names, grid.cells, top, left)
  (wanted == wildcard
      or (names.stands_for(wanted, found)
        and found == filled_in(wanted, pair, names, grid.cells, top, left)))
    and (written == wildcard or grid.can_hold(place.row, place.column, written))
}

spec fn changes_cell(
  grid: Grid,
  pair: Pair,
  names: Names,
  top: Int,
  left: Int,
  row: Int,
  column: Int,
) -> Bool {
  if not (pair.before.has(row, column) and grid.cells.has(top, left)) { return false }

  written = filled_in(pair.after.at(row, column), pair, names, grid.cells, top, left)
  written != wildcard and written != grid.cells.at_wrapped(top + row, left + column)
}

pub spec fn Patch.matches(self, rule: Rule, grid: Grid) -> Bool {
  @variant < rule.variants.size
    and is_match(grid, rule.variants[@variant].pair, rule.names, @top, @left)
}

pub spec fn has_match(rule: Rule, grid: Grid) -> Bool {
  opaque

  any patch: Patch { patch.matches(rule, grid) }
}

// Different cells of a pair, even its wildcards, always lie on different cells of the grid.
pub proof fn no_cell_is_covered_twice(rule: Rule, grid: Grid, patch: Patch, a: Place, b: Place) {
  require patch.matches(rule, grid)

  spec drawn = rule.variants[patch.variant].pair.before

  require drawn.has(a.row, a.column) and drawn.has(b.row, b.column) and a != b

  claim grid.cells.wrapped(patch.top + a.row, patch.left + a.column)
    != grid.cells.wrapped(patch.top + b.row, patch.left + b.column)
}

// How far something is slid round. Either number may be negative, or more than the grid's size.
pub data Slide { down: Int, across: Int }

pub spec fn Slide.moves_picture(self, from: Picture, to: Picture) -> Bool {
  to.is_same_size(from) and every row in 0..from.height(), column in 0..from.width {
    to.at(modulo(row + @down, to.height()), modulo(column + @across, to.width))
      == from.at(row, column)
  }
}

pub spec fn Slide.moves_grid(self, from: Grid, to: Grid) -> Bool {
  from.wraps
    and to.wraps
    and @moves_picture(from.cells, to.cells)
    and @moves_picture(from.locks.value, to.locks.value)
}

pub spec fn Slide.moves_patch(self, from: Patch, to: Patch, area: Picture) -> Bool {
  area.has(from.top, from.left)
    and to.variant == from.variant
    and to.top == modulo(from.top + @down, area.height())
    and to.left == modulo(from.left + @across, area.width)
}

// If a grid that wraps is slid round with its locks, the same patches match, slid with it.
pub proof fn no_place_is_special(
  slide: Slide,
  rule: Rule,
  grid: Grid,
  slid: Grid,
  patch: Patch,
  moved: Patch,
) {
  require slide.moves_grid(grid, slid) and slide.moves_patch(patch, moved, grid.cells)
  claim patch.matches(rule, grid) == moved.matches(rule, slid)

  if patch.variant < rule.variants.size {
    pair = rule.variants[patch.variant].pair
    sliding_keeps_the_view(slide, pair, grid.cells, slid.cells, patch, moved)
    sliding_keeps_the_view(slide, pair, grid.locks.value, slid.locks.value, patch, moved)
    if patch.matches(rule, grid) {
      same_view_matches(pair, rule.names, grid, slid, patch, moved)
    }

    if moved.matches(rule, slid) {
      same_view_matches(pair, rule.names, slid, grid, moved, patch)
    }
  }
}
