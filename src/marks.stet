// Shows which rule changed each patch, as a map of letters with a legend.
import ./matching { Patch }
import ./picture { Picture, Place, wildcard }
import ./rewrite
import ./rule { Variant }
import ./run { Change }

pub const unmarked: Char = '.'

// A cell that a variant changed gets its capital. The rest of its patch gets its small letter.
pub data Letter { capital: Char, small: Char }

spec fn is_capital(mark: Char) -> Bool { mark is 'A'..='Z' | '*' }

// Variants past the end of the alphabet share a mark. They're all of the frame's one rule.
pub fn letter_for(variant: Size) -> Letter {
  claim is_capital(result.capital) and not is_capital(result.small)
  claim if variant < 26 { Int(result.capital) == Int(Char('A')) + variant }

  capital = "ABCDEFGHIJKLMNOPQRSTUVWXYZ".get(variant)
    else return Letter { capital: '*', small: '+' }
  Letter { capital: Char(capital), small: Char(capital.lower_ascii()) }
}

// The patch wrote to this cell, and it changed.
spec fn is_changed_by(patch: Patch, change: Change, cells: Picture, row: Int, column: Int) -> Bool {
  cells.has(row, column)
    and change.previous.has(row, column)
    and cells.at(row, column) != change.previous.at(row, column)
    and rewrite.writes(change.rule.value, patch, change.previous, row, column)
}

// Every cell that changed has the capital of the patch that wrote it. No other cell has a capital.
pub spec fn is_map_of(map: Picture, change: Change, cells: Picture) -> Bool {
  map.is_same_size(cells)
    and change.previous.is_same_size(cells)
    and every row in 0..cells.height(), column in 0..cells.width {
      mark = map.at(row, column)
      if cells.at(row, column) == change.previous.at(row, column) {
        not is_capital(mark)
      } else {
        any patch in change.patches {
          rewrite.writes(change.rule.value, patch, change.previous, row, column)
            and mark == letter_for(patch.variant).capital
        }
      }
    }
}

pub fn draw(change: Change, cells: Picture) -> Picture {
  proved require change.explains(cells)
  claim is_map_of(result, change, cells)

  var map = Picture.filled(cells.height(), cells.width, unmarked)
  for at, patch in change.patches {
    invariant map.is_same_size(cells) and every row in 0..cells.height(), column in 0..cells.width {
      if is_capital(map.at(row, column)) {
        any done in change.patches[..at] {
          is_changed_by(done, change, cells, row, column)
            and map.at(row, column) == letter_for(done.variant).capital
        }
      } else {
        every done in change.patches[..at] { not is_changed_by(done, change, cells, row, column) }
      }
    }

    mark_patch(edit map, patch, change, cells)
  }

  map
}

// A patch puts its capital on a cell that it changed. Elsewhere, it adds and removes no capital.
spec fn is_marked(mark: Char, earlier: Char, patch: Patch, is_changed: Bool) -> Bool {
  if is_changed { return mark == letter_for(patch.variant).capital }
  mark == earlier or not (is_capital(mark) or is_capital(earlier))
}

fn mark_patch(edit map: Picture, patch: Patch, change: Change, cells: Picture) {
  proved require map.is_same_size(cells) and change.previous.is_same_size(cells)
  claim map.is_same_size(cells) and every row in 0..cells.height(), column in 0..cells.width {
    is_marked(
      map.at(row, column),
      (old map).at(row, column),
      patch,
      is_changed_by(patch, change, cells, row, column),
    )
  }

  pair = change.rule.variants[patch.variant].pair
  letter = letter_for(patch.variant)
  for down in 0..pair.after.height() {
    for across in 0..pair.after.width {
      invariant map.is_same_size(cells)
        and every row in 0..cells.height(), column in 0..cells.width {
          is_done = rewrite.writes_before(
            change.rule.value, patch, down, across, change.previous, row, column,
          )
          is_marked(
            map.at(row, column),
            (old map).at(row, column),
            patch,
            is_done and is_changed_by(patch, change, cells, row, column),
          )
        }

      Place { row, column } = cells.wrapped(patch.top + down, patch.left + across)
      reads = pair.before.at(down, across) != wildcard
      writes = pair.after.at(down, across) != wildcard
      if writes and cells.at(row, column) != change.previous.at(row, column) {
        map.put(row, column, letter.capital)
      } else if (reads or writes) and map.at(row, column) == unmarked {
        map.put(row, column, letter.small)
      }
    }
  }
}

spec fn names_rule(line: Str, change: Change, variant: Size) -> Bool {
  line.starts_with("{letter_for(variant).capital} = {change.rule.name} (")
}

// A line for each variant that was used.
pub fn legend(change: Change) -> List<Text> {
  // Each patch's capital has a line that names the rule.
  claim every patch in change.patches {
    if patch.variant < change.rule.variants.size {
      any line in result { names_rule(line, change, patch.variant) }
    }
  }

  var lines = List<Text>()
  for index, variant in change.rule.variants {
    invariant every patch in change.patches {
      if patch.variant < index {
        any line in lines { names_rule(line, change, patch.variant) }
      }
    }

    count = change.patches.count(patch => patch.variant == index)
    if count == 0 { continue }

    patches = count.with_noun("patch", "patches")
    lines.push("{letter_for(index).capital} = {change.rule.name} ({origin(variant)}), {patches}")
  }

  lines
}

// For example, "line 9, mirrored, turned left".
pub fn origin(variant: Variant) -> Text {
  var text = "line {variant.line}"
  if variant.facing.is_mirrored { text.add(", mirrored") }
  if variant.facing.turn.label is some(label) { text.add(", {label}") }
  text
}
