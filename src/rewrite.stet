// Applies a rule to the grid. Replacements are drawn on a transparent sheet, which is then laid
// over the grid, so that none of them can see what another wrote.
import random
import ./grid { Grid }
import ./matching { Patch, filled_in, find_matches, has_match }
import ./picture { Picture, Place, wildcard }
import ./rule { Rule }

// What the patch's after picture has over this cell of the grid. Outside it, that's the wildcard.
spec fn drawn(rule: Rule, patch: Patch, row: Int, column: Int) -> Char {
  if patch.variant >= rule.variants.size { return wildcard }
  after = rule.variants[patch.variant].pair.after
  if not after.has(row - patch.top, column - patch.left) { return wildcard }
  after.at(row - patch.top, column - patch.left)
}

pub spec fn writes(rule: Rule, patch: Patch, row: Int, column: Int) -> Bool {
  drawn(rule, patch, row, column) != wildcard
}

// What the patch writes to this cell, when the grid was `cells`.
spec fn written(rule: Rule, patch: Patch, cells: Picture, row: Int, column: Int) -> Char {
  pair = rule.variants.get(patch.variant)?.pair else return wildcard
  filled_in(drawn(rule, patch, row, column), pair, rule.names, cells, patch.top, patch.left)
}

spec fn collide(rule: Rule, a: Patch, b: Patch, area: Picture) -> Bool {
  any row in 0..area.height(), column in 0..area.width {
    writes(rule, a, row, column) and writes(rule, b, row, column)
  }
}

// Every cell is as it was, unless one of these patches writes to it.
pub spec fn explains(rule: Rule, patches: [Patch], before: Picture, after: Picture) -> Bool {
  after.is_same_size(before) and every row in 0..after.height(), column in 0..after.width {
    after.at(row, column) == before.at(row, column)
      or any patch in patches { writes(rule, patch, row, column) }
  }
}

// Applying the rule one time, at these patches, turns `before` into `after`.
pub spec fn is_application(rule: Rule, patches: [Patch], before: Grid, after: Grid) -> Bool {
  opaque

  // Replacements made together all match the grid as it was.
  every patch in patches { patch.matches(rule, before) }
    // They never write to the same cell.
    and every j in 0..patches.size, i in 0..j {
      not collide(rule, patches[i], patches[j], before.cells)
    }
    // Each is drawn in full.
    and every row in 0..after.cells.height(), column in 0..after.cells.width, patch in patches {
      if writes(rule, patch, row, column) {
        after.cells.at(row, column) == written(rule, patch, before.cells, row, column)
      }
    }
    // Every other cell is left alone, and so are the locks.
    and explains(rule, patches, before.cells, after.cells)
    and after.start == before.start
    and after.locks == before.locks
    and match rule.mode {
      :once => patches.size <= 1
      // It only leaves out a match that collides with one that it made.
      :everywhere => every patch: Patch {
        if patch.matches(rule, before) {
          any made in patches { made == patch or collide(rule, made, patch, before.cells) }
        }
      }
    }
}

// A name stands for one character throughout a replacement, and it's one that its `let` allows.
pub proof fn name_keeps_its_character(
  rule: Rule,
  patches: [Patch],
  before: Grid,
  after: Grid,
  patch: Patch,
  place: Place,
) {
  require is_application(rule, patches, before, after) and patches.has(patch)
  require patch.variant < rule.variants.size

  spec pair = rule.variants[patch.variant].pair

  require pair.before.has(place.row, place.column)

  spec symbol = pair.before.at(place.row, place.column)
  spec found = before.cells.at(patch.top + place.row, patch.left + place.column)
  claim if rule.names.get(symbol) is some(name) {
    name.meaning.allows(found)
      and every row in 0..pair.before.height(), column in 0..pair.before.width {
        (down, across) = (patch.top + row, patch.left + column)
        (pair.before.at(row, column) != symbol or before.cells.at(down, across) == found)
          and (pair.after.at(row, column) != symbol or after.cells.at(down, across) == found)
      }
  }

  unfold is_application(rule, patches, before, after)
}

// No rule ever puts a name in the grid.
pub proof fn names_stay_out(rule: Rule, patches: [Patch], before: Grid, after: Grid) {
  require is_application(rule, patches, before, after) and rule.names.are_absent_from(before.cells)
  claim rule.names.are_absent_from(after.cells)

  unfold is_application(rule, patches, before, after)
}

// Returns the patches that were replaced.
pub fn apply(rule: Rule, edit grid: Grid, edit rng: random.Rng) -> List<Patch> {
  claim is_application(rule, result, old grid, grid)
  claim grid.start == old grid.start and grid.locks == old grid.locks

  // A rule that matches changes the grid, and one that doesn't leaves it as it was.
  claim if has_match(rule, old grid) {
    result.size > 0 and grid.cells != old grid.cells
  } else {
    result.size == 0 and grid == old grid
  }

  // Luck chooses from a list that has each match exactly once.
  claim before random.Rng.shuffle<Patch>(_, choices) { choices == find_matches(rule, old grid) }

  var candidates = find_matches(rule, grid)
  if candidates.is_empty() { return [] }

  rng.shuffle(edit candidates)
  if rule.mode == :once { candidates.truncate(1) }

  (chosen, sheet) = fit_together(rule, grid, candidates)
  proof match_changes_a_cell(rule, chosen[0], grid)
  grid.cover(sheet)
  chosen
}

proof fn match_changes_a_cell(rule: Rule, patch: Patch, grid: Grid) {
  require patch.matches(rule, grid)
  claim any row in 0..grid.cells.height(), column in 0..grid.cells.width {
    writes(rule, patch, row, column)
      and written(rule, patch, grid.cells, row, column) != grid.cells.at(row, column)
  }
}

// The sheet holds all that these patches write, and nothing else.
spec fn shows(sheet: Picture, rule: Rule, patches: [Patch], cells: Picture) -> Bool {
  every row in 0..sheet.height(), column in 0..sheet.width {
    (sheet.at(row, column) == wildcard or any patch in patches { writes(rule, patch, row, column) })
      and every patch in patches {
        if writes(rule, patch, row, column) {
          sheet.at(row, column) == written(rule, patch, cells, row, column)
        }
      }
  }
}

// Draws each candidate in turn on a clear sheet, unless an earlier one is in its way.
fn fit_together(rule: Rule, grid: Grid, candidates: [Patch]) -> (List<Patch>, Picture) {
  proved require every patch in candidates { patch.matches(rule, grid) }
  claim result.1.is_same_size(grid.cells) and shows(result.1, rule, result.0, grid.cells)
  claim is_full_choice(result.0, candidates, rule, grid.cells)

  var sheet = Picture.filled(grid.cells.height(), grid.cells.width, wildcard)
  var chosen = List<Patch>()
  for at, patch in candidates {
    invariant sheet.is_same_size(grid.cells) and shows(sheet, rule, chosen, grid.cells)
    invariant is_full_choice(chosen, candidates[..at], rule, grid.cells)

    if has_room(sheet, rule, patch) {
      draw(edit sheet, rule, patch, grid.cells)
      chosen.push(patch)
    }
  }

  (chosen, sheet)
}

// No two of the chosen candidates collide, and no other candidate could join them.
spec fn is_full_choice(chosen: [Patch], candidates: [Patch], rule: Rule, area: Picture) -> Bool {
  chosen.size <= candidates.size
    and every patch in chosen { candidates.has(patch) }
    and every j in 0..chosen.size, i in 0..j { not collide(rule, chosen[i], chosen[j], area) }
    and every patch in candidates {
      any made in chosen { made == patch or collide(rule, made, patch, area) }
    }
}

spec fn lies_inside(sheet: Picture, rule: Rule, patch: Patch) -> Bool {
  if patch.variant >= rule.variants.size { return false }
  after = rule.variants[patch.variant].pair.after
  patch.top + after.height() <= sheet.height() and patch.left + after.width <= sheet.width
}

fn has_room(sheet: Picture, rule: Rule, patch: Patch) -> Bool {
  proved require lies_inside(sheet, rule, patch)
  claim result == every row in 0..sheet.height(), column in 0..sheet.width {
    if writes(rule, patch, row, column) { sheet.at(row, column) == wildcard }
  }

  after = rule.variants[patch.variant].pair.after
  for row in patch.top..patch.top + after.height() {
    for column in patch.left..patch.left + after.width {
      symbol = after.at(row - patch.top, column - patch.left)
      if symbol != wildcard and sheet.at(row, column) != wildcard { return false }
    }
  }

  true
}

fn draw(edit sheet: Picture, rule: Rule, patch: Patch, cells: Picture) {
  proved require lies_inside(sheet, rule, patch) and sheet.is_same_size(cells)
  claim is_drawn_before(sheet, old sheet, rule, patch, cells, sheet.height(), 0)

  variant = rule.variants[patch.variant]
  for row in patch.top..patch.top + variant.pair.after.height() {
    for column in patch.left..patch.left + variant.pair.after.width {
      invariant is_drawn_before(sheet, old sheet, rule, patch, cells, row, column)

      slot = variant.pattern.rows[row - patch.top][column - patch.left].written
      if slot is not :wildcard {
        sheet.put(row, column, slot.symbol(cells, patch.top, patch.left))
      }
    }
  }
}

// The sheet is the original, with the part of the patch that comes before this cell drawn on it.
spec fn is_drawn_before(
  sheet: Picture,
  original: Picture,
  rule: Rule,
  patch: Patch,
  cells: Picture,
  next_row: Int,
  next_column: Int,
) -> Bool {
  sheet.is_same_size(original) and every row in 0..sheet.height(), column in 0..sheet.width {
    is_drawn = (row, column) < (next_row, next_column) and writes(rule, patch, row, column)
    sheet.at(row, column)
      == if is_drawn { written(rule, patch, cells, row, column) } else { original.at(row, column) }
  }
}
