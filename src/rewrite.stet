// Applies a rule to the grid. Replacements are drawn on a transparent sheet, which is then laid
// over the grid, so that none of them can see what another wrote.
part proofs/rewrite

import random
import ./grid { Grid }
import ./matching { Patch, filled_in, find_matches, has_match }
import ./picture { Picture, Place, wildcard }
import ./rule { Rule }

// This cell of the patch's after picture isn't a wildcard, and lies on this cell of the grid.
pub spec fn lands(
  rule: Rule,
  patch: Patch,
  down: Int,
  across: Int,
  cells: Picture,
  row: Int,
  column: Int,
) -> Bool {
  if patch.variant >= rule.variants.size { return false }
  after = rule.variants[patch.variant].pair.after
  if not after.has(down, across) { return false }
  place = cells.wrapped(patch.top + down, patch.left + across)
  after.at(down, across) != wildcard and place.row == row and place.column == column
}

pub spec fn writes(rule: Rule, patch: Patch, cells: Picture, row: Int, column: Int) -> Bool {
  opaque

  if patch.variant >= rule.variants.size { return false }
  after = rule.variants[patch.variant].pair.after
  any down in 0..after.height(), across in 0..after.width {
    lands(rule, patch, down, across, cells, row, column)
  }
}

// Like `writes`, for just the part of the after picture that comes before this cell of it.
pub spec fn writes_before(
  rule: Rule,
  patch: Patch,
  next_down: Int,
  next_across: Int,
  cells: Picture,
  row: Int,
  column: Int,
) -> Bool {
  if patch.variant >= rule.variants.size { return false }
  after = rule.variants[patch.variant].pair.after
  any down in 0..after.height(), across in 0..after.width {
    (down, across) < (next_down, next_across)
      and lands(rule, patch, down, across, cells, row, column)
  }
}

// The canvas has all that the patch's after picture comes to, when the grid was `cells`.
spec fn is_drawn(canvas: Picture, rule: Rule, patch: Patch, cells: Picture) -> Bool {
  opaque

  if patch.variant >= rule.variants.size { return false }
  pair = rule.variants[patch.variant].pair
  every down in 0..pair.after.height(), across in 0..pair.after.width {
    symbol = pair.after.at(down, across)
    symbol == wildcard
      or canvas.at_wrapped(patch.top + down, patch.left + across)
        == filled_in(symbol, pair, rule.names, cells, patch.top, patch.left)
  }
}

spec fn collide(rule: Rule, a: Patch, b: Patch, area: Picture) -> Bool {
  any row in 0..area.height(), column in 0..area.width {
    writes(rule, a, area, row, column) and writes(rule, b, area, row, column)
  }
}

// Every cell is as it was, unless one of these patches writes to it.
pub spec fn explains(rule: Rule, patches: [Patch], before: Picture, after: Picture) -> Bool {
  after.is_same_size(before) and every row in 0..after.height(), column in 0..after.width {
    after.at(row, column) == before.at(row, column)
      or any patch in patches { writes(rule, patch, before, row, column) }
  }
}

// Applying the rule one time, at these patches, turns `before` into `after`.
pub spec fn is_application(rule: Rule, patches: [Patch], before: Grid, after: Grid) -> Bool {
  opaque

  // Replacements made together all match the grid as it was.
  every patch in patches { patch.matches(rule, before) }
    // They never write to the same cell.
    and every j in 0..patches.size, i in 0..j {
      not collide(rule, patches[i], patches[j], before.cells)
    }
    // Each is drawn in full.
    and every patch in patches { is_drawn(after.cells, rule, patch, before.cells) }
    // Every other cell is left alone, and so are the locks and the edges.
    and explains(rule, patches, before.cells, after.cells)
    and after.start == before.start
    and after.locks == before.locks
    and after.wraps == before.wraps
    and match rule.mode {
      :once => patches.size <= 1
      // It only leaves out a match that collides with one that it made.
      :everywhere => every patch: Patch {
        if patch.matches(rule, before) {
          any made in patches { made == patch or collide(rule, made, patch, before.cells) }
        }
      }
    }
}

// A name stands for one character throughout a replacement, and it's one that its `let` allows.
pub proof fn name_keeps_its_character(
  rule: Rule,
  patches: [Patch],
  before: Grid,
  after: Grid,
  patch: Patch,
  place: Place,
) {
  require is_application(rule, patches, before, after) and patches.has(patch)
  require patch.variant < rule.variants.size

  spec pair = rule.variants[patch.variant].pair

  require pair.before.has(place.row, place.column)

  spec symbol = pair.before.at(place.row, place.column)
  spec found = before.cells.at_wrapped(patch.top + place.row, patch.left + place.column)
  claim if rule.names.get(symbol) is some(name) {
    name.meaning.allows(found)
      and every row in 0..pair.before.height(), column in 0..pair.before.width {
        (down, across) = (patch.top + row, patch.left + column)
        (pair.before.at(row, column) != symbol or before.cells.at_wrapped(down, across) == found)
          and (pair.after.at(row, column) != symbol
            or after.cells.at_wrapped(down, across) == found)
      }
  }
}

// No rule ever puts a name in the grid.
pub proof fn names_stay_out(rule: Rule, patches: [Patch], before: Grid, after: Grid) {
  require is_application(rule, patches, before, after) and rule.names.are_absent_from(before.cells)
  claim rule.names.are_absent_from(after.cells)

  // Taking the patches one at a time spares the prover a long search.
  prove every patch in patches { writes_no_name(rule, patch, before.cells, after.cells) } by {
    match_writes_no_name(rule, patch, before, after.cells)
  }
}

// Returns the patches that were replaced.
pub fn apply(rule: Rule, edit grid: Grid, edit rng: random.Rng) -> List<Patch> {
  claim is_application(rule, result, old grid, grid)
  claim grid.start == old grid.start
    and grid.locks == old grid.locks
    and grid.wraps == old grid.wraps

  // A rule that matches changes the grid, and one that doesn't leaves it as it was.
  claim if has_match(rule, old grid) {
    result.size > 0 and grid.cells != old grid.cells
  } else {
    result.size == 0 and grid == old grid
  }

  // Luck chooses from a list that has each match exactly once.
  claim before random.Rng.shuffle<Patch>(_, choices) { choices == find_matches(rule, old grid) }

  var candidates = find_matches(rule, grid)
  if candidates.is_empty() { return [] }

  rng.shuffle(edit candidates)
  if rule.mode == :once { candidates.truncate(1) }

  (chosen, sheet) = fit_together(rule, grid, candidates)
  proof match_changes_a_cell(rule, chosen[0], grid, sheet)
  prove every patch in chosen {
    every row in 0..sheet.height(), column in 0..sheet.width {
      if writes(rule, patch, grid.cells, row, column) {
        grid.can_hold(row, column, sheet.at(row, column))
      }
    }
  } by {
    match_fills_its_cells(rule, patch, grid, sheet)
  }

  grid.cover(sheet)
  prove every patch in chosen { is_drawn(grid.cells, rule, patch, old grid.cells) } by {
    stays_drawn(sheet, grid.cells, rule, patch, old grid.cells)
  }

  chosen
}

// The sheet holds all that these patches write, and nothing else.
spec fn shows(sheet: Picture, rule: Rule, patches: [Patch], cells: Picture) -> Bool {
  every patch in patches { is_drawn(sheet, rule, patch, cells) }
    and every row in 0..sheet.height(), column in 0..sheet.width {
      (sheet.at(row, column) != wildcard)
        == any patch in patches { writes(rule, patch, cells, row, column) }
    }
}

// Draws each candidate in turn on a clear sheet, unless an earlier one is in its way.
fn fit_together(rule: Rule, grid: Grid, candidates: [Patch]) -> (List<Patch>, Picture) {
  proved require every patch in candidates { patch.matches(rule, grid) }
  claim result.1.is_same_size(grid.cells) and shows(result.1, rule, result.0, grid.cells)
  claim is_full_choice(result.0, candidates, rule, grid.cells)

  var sheet = Picture.filled(grid.cells.height(), grid.cells.width, wildcard)
  var chosen = List<Patch>()
  for at, patch in candidates {
    invariant sheet.is_same_size(grid.cells) and shows(sheet, rule, chosen, grid.cells)
    invariant is_full_choice(chosen, candidates[..at], rule, grid.cells)

    if has_room(sheet, rule, patch, proof_only(grid.cells)) {
      spec earlier = sheet
      draw(edit sheet, rule, patch, grid)
      proof match_fills_its_cells(rule, patch, grid, sheet)
      prove every made in chosen { is_drawn(sheet, rule, made, grid.cells) } by {
        stays_drawn(earlier, sheet, rule, made, grid.cells)
      }

      chosen.push(patch)
    }
  }

  (chosen, sheet)
}

// No two of the chosen candidates collide, and no other candidate could join them.
spec fn is_full_choice(chosen: [Patch], candidates: [Patch], rule: Rule, area: Picture) -> Bool {
  chosen.size <= candidates.size
    and every patch in chosen { candidates.has(patch) }
    and every j in 0..chosen.size, i in 0..j { not collide(rule, chosen[i], chosen[j], area) }
    and every patch in candidates {
      any made in chosen { made == patch or collide(rule, made, patch, area) }
    }
}

fn has_room(sheet: Picture, rule: Rule, patch: Patch, cells: ProofOnly<Picture>) -> Bool {
  proved require patch.variant < rule.variants.size and sheet.is_same_size(cells)
  claim result == every row in 0..sheet.height(), column in 0..sheet.width {
    if writes(rule, patch, cells, row, column) { sheet.at(row, column) == wildcard }
  }

  for down, symbols in rule.variants[patch.variant].pair.after.rows {
    for across, symbol in symbols {
      invariant every row in 0..sheet.height(), column in 0..sheet.width {
        if writes_before(rule, patch, down, across, cells, row, column) {
          sheet.at(row, column) == wildcard
        }
      }

      if symbol != wildcard
          and sheet.at_wrapped(patch.top + down, patch.left + across) != wildcard {
        return false
      }
    }
  }

  true
}

fn draw(edit sheet: Picture, rule: Rule, patch: Patch, grid: Grid) {
  proved require patch.matches(rule, grid) and sheet.is_same_size(grid.cells)
  claim sheet.is_same_size(grid.cells) and is_drawn(sheet, rule, patch, grid.cells)
  claim every row in 0..sheet.height(), column in 0..sheet.width {
    writes(rule, patch, grid.cells, row, column)
      or sheet.at(row, column) == (old sheet).at(row, column)
  }

  spec pair = rule.variants[patch.variant].pair
  proof unfold rule.variants[patch.variant].is_ready(rule.names)

  for down, cells in rule.variants[patch.variant].pattern.rows {
    for across, cell in cells {
      invariant every row in 0..pair.after.height(), column in 0..pair.after.width {
        symbol = pair.after.at(row, column)
        if (row, column) < (down, across) and symbol != wildcard {
          sheet.at_wrapped(patch.top + row, patch.left + column)
            == filled_in(symbol, pair, rule.names, grid.cells, patch.top, patch.left)
        }
      }

      invariant every row in 0..sheet.height(), column in 0..sheet.width {
        writes(rule, patch, grid.cells, row, column)
          or sheet.at(row, column) == (old sheet).at(row, column)
      }

      prove cell.written.is_for(pair.after.at(down, across), pair.before, rule.names)
      if cell.written is not :wildcard {
        place = grid.cells.wrapped(patch.top + down, patch.left + across)
        prove lands(rule, patch, down, across, grid.cells, place.row, place.column)
        sheet.put(place.row, place.column, cell.written.symbol(grid.cells, patch.top, patch.left))
      }
    }
  }
}
