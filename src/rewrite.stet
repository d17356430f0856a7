// Applies a rule to the grid. Replacements are drawn on a transparent sheet, which is then laid
// over the grid, so that none of them can see what another wrote. specs/rewrite.stet says what the
// result has to be.
part specs/rewrite, proofs/rewrite

import random
import ./grid { Grid }
import ./matching { Patch, filled_in, find_matches, has_match }
import ./picture { Picture, wildcard }
import ./rule { Rule }

// Returns the patches that were replaced.
pub fn apply(rule: Rule, edit grid: Grid, edit rng: random.Rng) -> List<Patch> {
  claim is_application(rule, result, old grid, grid)
  claim grid.has_same_setup(old grid)

  // A rule that matches changes the grid, and one that doesn't leaves it as it was.
  claim if has_match(rule, old grid) {
    result.size > 0 and grid.cells != old grid.cells
  } else {
    result.size == 0 and grid == old grid
  }

  // Luck chooses from a list that has each match exactly once.
  claim before random.Rng.shuffle<Patch>(_, choices) { choices == find_matches(rule, old grid) }

  var candidates = find_matches(rule, grid)
  if candidates.is_empty() { return [] }

  rng.shuffle(edit candidates)
  if rule.mode == :once { candidates.truncate(1) }

  (chosen, sheet) = fit_together(rule, grid, candidates)
  proof match_changes_a_cell(rule, chosen[0], grid, sheet)
  prove every patch in chosen {
    every row in 0..sheet.height(), column in 0..sheet.width {
      if writes(rule, patch, grid.cells, row, column) {
        grid.can_hold(row, column, sheet.at(row, column))
      }
    }
  } by {
    match_fills_its_cells(rule, patch, grid, sheet)
  }

  grid.cover(sheet)
  prove every patch in chosen { is_drawn(grid.cells, rule, patch, old grid.cells) } by {
    stays_drawn(sheet, grid.cells, rule, patch, old grid.cells)
  }

  chosen
}

// Draws each candidate in turn on a clear sheet, unless an earlier one is in its way.
fn fit_together(rule: Rule, grid: Grid, candidates: [Patch]) -> (List<Patch>, Picture) {
  proved require every patch in candidates { patch.matches(rule, grid) }
  claim result.1.is_same_size(grid.cells) and shows(result.1, rule, result.0, grid.cells)
  claim is_full_choice(result.0, candidates, rule, grid.cells)

  var sheet = Picture.filled(grid.cells.height(), grid.cells.width, wildcard)
  var chosen = List<Patch>()
  for at, patch in candidates {
    invariant sheet.is_same_size(grid.cells) and shows(sheet, rule, chosen, grid.cells)
    invariant is_full_choice(chosen, candidates[..at], rule, grid.cells)

    if has_room(sheet, rule, patch, proof_only(grid.cells)) {
      spec earlier = sheet
      draw(edit sheet, rule, patch, grid)
      proof match_fills_its_cells(rule, patch, grid, sheet)
      prove every made in chosen { is_drawn(sheet, rule, made, grid.cells) } by {
        stays_drawn(earlier, sheet, rule, made, grid.cells)
      }

      chosen.push(patch)
    }
  }

  (chosen, sheet)
}

fn has_room(sheet: Picture, rule: Rule, patch: Patch, cells: ProofOnly<Picture>) -> Bool {
  proved require patch.variant < rule.variants.size and sheet.is_same_size(cells)
  claim result == every row in 0..sheet.height(), column in 0..sheet.width {
    if writes(rule, patch, cells, row, column) { sheet.at(row, column) == wildcard }
  }

  for down, symbols in rule.variants[patch.variant].pair.after.rows {
    for across, symbol in symbols {
      invariant every row in 0..sheet.height(), column in 0..sheet.width {
        if writes_before(rule, patch, down, across, cells, row, column) {
          sheet.at(row, column) == wildcard
        }
      }

      if symbol != wildcard
          and sheet.at_wrapped(patch.top + down, patch.left + across) != wildcard {
        return false
      }
    }
  }

  true
}

fn draw(edit sheet: Picture, rule: Rule, patch: Patch, grid: Grid) {
  proved require patch.matches(rule, grid) and sheet.is_same_size(grid.cells)
  claim sheet.is_same_size(grid.cells) and is_drawn(sheet, rule, patch, grid.cells)
  claim every row in 0..sheet.height(), column in 0..sheet.width {
    writes(rule, patch, grid.cells, row, column)
      or sheet.at(row, column) == (old sheet).at(row, column)
  }

  spec pair = rule.variants[patch.variant].pair
  proof unfold rule.variants[patch.variant].is_ready(rule.names)

  for down, pattern_row in rule.variants[patch.variant].pattern.rows {
    for across, cell in pattern_row {
      invariant every row in 0..pair.after.height(), column in 0..pair.after.width {
        symbol = pair.after.at(row, column)
        if (row, column) < (down, across) and symbol != wildcard {
          sheet.at_wrapped(patch.top + row, patch.left + column)
            == filled_in(symbol, pair, rule.names, grid.cells, patch.top, patch.left)
        }
      }

      invariant every row in 0..sheet.height(), column in 0..sheet.width {
        writes(rule, patch, grid.cells, row, column)
          or sheet.at(row, column) == (old sheet).at(row, column)
      }

      prove cell.written.is_for(pair.after.at(down, across), pair.before, rule.names)
      if cell.written is not :wildcard {
        place = grid.cells.wrapped(patch.top + down, patch.left + across)
        prove lands(rule, patch, down, across, grid.cells, place.row, place.column)
        sheet.put(place.row, place.column, cell.written.symbol(grid.cells, patch.top, patch.left))
      }
    }
  }
}
