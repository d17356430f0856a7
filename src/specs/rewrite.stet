// What it means to apply a rule, and what follows from that. None of this runs.
part of rewrite

import ../grid { Grid }
import ../matching { Patch, filled_in }
import ../picture { Picture, Place, wildcard }
import ../rule { Rule }

// This cell of the patch's after picture isn't a wildcard, and lies on this cell of the grid.
pub spec fn lands(
  rule: Rule,
  patch: Patch,
  down: Int,
  across: Int,
  cells: Picture,
  row: Int,
  column: Int,
) -> Bool {
  if patch.variant >= rule.variants.size { return false }
  after = rule.variants[patch.variant].pair.after
  if not after.has(down, across) { return false }
  place = cells.wrapped(patch.top + down, patch.left + across)
  after.at(down, across) != wildcard and place.row == row and place.column == column
}

pub spec fn writes(rule: Rule, patch: Patch, cells: Picture, row: Int, column: Int) -> Bool {
  opaque

  if patch.variant >= rule.variants.size { return false }
  after = rule.variants[patch.variant].pair.after
  any down in 0..after.height(), across in 0..after.width {
    lands(rule, patch, down, across, cells, row, column)
  }
}

// Like `writes`, for just the part of the after picture that comes before this cell of it.
pub spec fn writes_before(
  rule: Rule,
  patch: Patch,
  next_down: Int,
  next_across: Int,
  cells: Picture,
  row: Int,
  column: Int,
) -> Bool {
  if patch.variant >= rule.variants.size { return false }
  after = rule.variants[patch.variant].pair.after
  any down in 0..after.height(), across in 0..after.width {
    (down, across) < (next_down, next_across)
      and lands(rule, patch, down, across, cells, row, column)
  }
}

// The canvas has all that the patch's after picture comes to, when the grid was `cells`.
spec fn is_drawn(canvas: Picture, rule: Rule, patch: Patch, cells: Picture) -> Bool {
  opaque

  if patch.variant >= rule.variants.size { return false }
  pair = rule.variants[patch.variant].pair
  every down in 0..pair.after.height(), across in 0..pair.after.width {
    symbol = pair.after.at(down, across)
    symbol == wildcard
      or canvas.at_wrapped(patch.top + down, patch.left + across)
        == filled_in(symbol, pair, rule.names, cells, patch.top, patch.left)
  }
}

spec fn collide(rule: Rule, a: Patch, b: Patch, area: Picture) -> Bool {
  any row in 0..area.height(), column in 0..area.width {
    writes(rule, a, area, row, column) and writes(rule, b, area, row, column)
  }
}

// Every cell is as it was, unless one of these patches writes to it.
pub spec fn explains(rule: Rule, patches: [Patch], before: Picture, after: Picture) -> Bool {
  after.is_same_size(before) and every row in 0..after.height(), column in 0..after.width {
    after.at(row, column) == before.at(row, column)
      or any patch in patches { writes(rule, patch, before, row, column) }
  }
}

// Applying the rule one time, at these patches, turns `before` into `after`.
pub spec fn is_application(rule: Rule, patches: [Patch], before: Grid, after: Grid) -> Bool {
  opaque

  // Replacements made together all match the grid as it was.
  every patch in patches { patch.matches(rule, before) }
    // They never write to the same cell.
    and every j in 0..patches.size, i in 0..j {
      not collide(rule, patches[i], patches[j], before.cells)
    }
    // Each is drawn in full.
    and every patch in patches { is_drawn(after.cells, rule, patch, before.cells) }
    // Every other cell is left alone, and so are the locks and the edges.
    and explains(rule, patches, before.cells, after.cells)
    and after.has_same_setup(before)
    and match rule.mode {
      :once => patches.size <= 1
      // It only leaves out a match that collides with one that it made.
      :everywhere => every patch: Patch {
        if patch.matches(rule, before) {
          any made in patches { made == patch or collide(rule, made, patch, before.cells) }
        }
      }
    }
}

// A name stands for one character throughout a replacement, and it's one that its `let` allows.
pub proof fn name_keeps_its_character(
  rule: Rule,
  patches: [Patch],
  before: Grid,
  after: Grid,
  patch: Patch,
  place: Place,
) {
  require is_application(rule, patches, before, after) and patches.has(patch)
  require patch.variant < rule.variants.size

  spec pair = rule.variants[patch.variant].pair

  require pair.before.has(place.row, place.column)

  spec symbol = pair.before.at(place.row, place.column)
  spec found = before.cells.at_wrapped(patch.top + place.row, patch.left + place.column)
  claim if rule.names.get(symbol) is some(name) {
    name.meaning.allows(found)
      and every row in 0..pair.before.height(), column in 0..pair.before.width {
        (down, across) = (patch.top + row, patch.left + column)
        (pair.before.at(row, column) != symbol or before.cells.at_wrapped(down, across) == found)
          and (pair.after.at(row, column) != symbol
            or after.cells.at_wrapped(down, across) == found)
      }
  }
}

// No rule ever puts a name in the grid.
pub proof fn names_stay_out(rule: Rule, patches: [Patch], before: Grid, after: Grid) {
  require is_application(rule, patches, before, after) and rule.names.are_absent_from(before.cells)
  claim rule.names.are_absent_from(after.cells)

  // Taking the patches one at a time spares the prover a long search.
  prove every patch in patches { writes_no_name(rule, patch, before.cells, after.cells) } by {
    match_writes_no_name(rule, patch, before, after.cells)
  }
}
