// What follows, for the cells of a sheet, from a patch's being drawn on it.
part of rewrite

import ../grid { Grid }
import ../matching { Patch }
import ../picture { Picture, wildcard }
import ../rule { Rule }

proof fn match_changes_a_cell(rule: Rule, patch: Patch, grid: Grid, sheet: Picture) {
  require patch.matches(rule, grid)
  require sheet.is_same_size(grid.cells) and is_drawn(sheet, rule, patch, grid.cells)
  claim any row in 0..grid.cells.height(), column in 0..grid.cells.width {
    sheet.at(row, column) != wildcard and sheet.at(row, column) != grid.cells.at(row, column)
  }
}

proof fn match_fills_its_cells(rule: Rule, patch: Patch, grid: Grid, sheet: Picture) {
  require patch.matches(rule, grid)
  require sheet.is_same_size(grid.cells) and is_drawn(sheet, rule, patch, grid.cells)
  claim every row in 0..sheet.height(), column in 0..sheet.width {
    if writes(rule, patch, grid.cells, row, column) {
      sheet.at(row, column) != wildcard and grid.can_hold(row, column, sheet.at(row, column))
    }
  }
}

proof fn stays_drawn(from: Picture, to: Picture, rule: Rule, patch: Patch, cells: Picture) {
  require from.is_same_size(cells) and to.is_same_size(cells) and is_drawn(from, rule, patch, cells)
  require every row in 0..cells.height(), column in 0..cells.width {
    if writes(rule, patch, cells, row, column) { to.at(row, column) == from.at(row, column) }
  }

  claim is_drawn(to, rule, patch, cells)
}

spec fn writes_no_name(rule: Rule, patch: Patch, cells: Picture, sheet: Picture) -> Bool {
  every row in 0..sheet.height(), column in 0..sheet.width {
    if writes(rule, patch, cells, row, column) { not rule.names.has(sheet.at(row, column)) }
  }
}

proof fn match_writes_no_name(rule: Rule, patch: Patch, grid: Grid, sheet: Picture) {
  require patch.matches(rule, grid) and rule.names.are_absent_from(grid.cells)
  require sheet.is_same_size(grid.cells) and is_drawn(sheet, rule, patch, grid.cells)
  claim writes_no_name(rule, patch, grid.cells, sheet)
}
