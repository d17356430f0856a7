// What `fit_together` keeps true, and what follows from a patch's being drawn on a sheet.
part of rewrite

import ../grid { Grid }
import ../matching { Patch }
import ../picture { Picture, wildcard }
import ../rule { Rule }

// The sheet holds all that these patches write, and nothing else.
spec fn shows(sheet: Picture, rule: Rule, patches: [Patch], cells: Picture) -> Bool {
  every patch in patches { is_drawn(sheet, rule, patch, cells) }
    and every row in 0..sheet.height(), column in 0..sheet.width {
      (sheet.at(row, column) != wildcard)
        == any patch in patches { writes(rule, patch, cells, row, column) }
    }
}

// No two of the chosen candidates collide, and no other candidate could join them.
spec fn is_full_choice(chosen: [Patch], candidates: [Patch], rule: Rule, area: Picture) -> Bool {
  chosen.size <= candidates.size
    and every patch in chosen { candidates.has(patch) }
    and every j in 0..chosen.size, i in 0..j { not collide(rule, chosen[i], chosen[j], area) }
    and every patch in candidates {
      any made in chosen { made == patch or collide(rule, made, patch, area) }
    }
}

proof fn match_changes_a_cell(rule: Rule, patch: Patch, grid: Grid, sheet: Picture) {
  require patch.matches(rule, grid)
  require sheet.is_same_size(grid.cells) and is_drawn(sheet, rule, patch, grid.cells)
  claim any row in 0..grid.cells.height(), column in 0..grid.cells.width {
    sheet.at(row, column) != wildcard and sheet.at(row, column) != grid.cells.at(row, column)
  }
}

proof fn match_fills_its_cells(rule: Rule, patch: Patch, grid: Grid, sheet: Picture) {
  require patch.matches(rule, grid)
  require sheet.is_same_size(grid.cells) and is_drawn(sheet, rule, patch, grid.cells)
  claim every row in 0..sheet.height(), column in 0..sheet.width {
    if writes(rule, patch, grid.cells, row, column) {
      sheet.at(row, column) != wildcard and grid.can_hold(row, column, sheet.at(row, column))
    }
  }
}

proof fn stays_drawn(from: Picture, to: Picture, rule: Rule, patch: Patch, cells: Picture) {
  require from.is_same_size(cells) and to.is_same_size(cells) and is_drawn(from, rule, patch, cells)
  require every row in 0..cells.height(), column in 0..cells.width {
    if writes(rule, patch, cells, row, column) { to.at(row, column) == from.at(row, column) }
  }

  claim is_drawn(to, rule, patch, cells)
}

spec fn writes_no_name(rule: Rule, patch: Patch, cells: Picture, sheet: Picture) -> Bool {
  every row in 0..sheet.height(), column in 0..sheet.width {
    if writes(rule, patch, cells, row, column) { not rule.names.has(sheet.at(row, column)) }
  }
}

proof fn match_writes_no_name(rule: Rule, patch: Patch, grid: Grid, sheet: Picture) {
  require patch.matches(rule, grid) and rule.names.are_absent_from(grid.cells)
  require sheet.is_same_size(grid.cells) and is_drawn(sheet, rule, patch, grid.cells)
  claim writes_no_name(rule, patch, grid.cells, sheet)
}
