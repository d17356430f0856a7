// Shows which rule changed each patch, as a map of letters with a legend.
import ./matching { Patch }
import ./picture { Picture, wildcard }
import ./rule { Variant }
import ./run { Change }

pub const unmarked: Char = '.'

// A cell that a variant changed gets its capital. The rest of its patch gets its small letter.
pub data Letter { capital: Char, small: Char }

// Variants past the end of the alphabet share a mark. They're all of the frame's one rule.
pub fn letter_for(variant: Size) -> Letter {
  capital = "ABCDEFGHIJKLMNOPQRSTUVWXYZ".get(variant)
    else return Letter { capital: '*', small: '+' }
  Letter { capital: Char(capital), small: Char(capital.lower_ascii()) }
}

pub fn draw(change: Change, cells: Picture) -> Picture {
  var map = Picture.filled(cells.height(), cells.width, unmarked)
  for patch in change.patches { mark_patch(edit map, patch, change, cells) }
  map
}

fn mark_patch(edit map: Picture, patch: Patch, change: Change, cells: Picture) {
  pair = change.rule.variants[patch.variant].pair
  letter = letter_for(patch.variant)
  for down in 0..pair.after.height() {
    for across in 0..pair.after.width {
      (row, column) = (patch.top + down, patch.left + across)
      reads = pair.before.at(down, across) != wildcard
      writes = pair.after.at(down, across) != wildcard
      if writes and cells.at(row, column) != change.previous.at(row, column) {
        map.put(row, column, letter.capital)
      } else if (reads or writes) and map.at(row, column) == unmarked {
        map.put(row, column, letter.small)
      }
    }
  }
}

// A line for each variant that was used.
pub fn legend(change: Change) -> List<Text> {
  var lines = List<Text>()
  for index, variant in change.rule.variants {
    count = change.patches.count(patch => patch.variant == index)
    if count == 0 { continue }

    patches = count.with_noun("patch", "patches")
    lines.push("{letter_for(index).capital} = {change.rule.name} ({origin(variant)}), {patches}")
  }

  lines
}

// For example, "line 9, mirrored, turned left".
pub fn origin(variant: Variant) -> Text {
  var text = "line {variant.line}"
  if variant.facing.is_mirrored { text.add(", mirrored") }
  if variant.facing.turn.label is some(label) { text.add(", {label}") }
  text
}
