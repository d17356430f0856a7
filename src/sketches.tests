// Short ways for tests to write pictures, with a space between rows, as in "ab cd".
import ./grid { Grid }
import ./names { Meaning, Name, Names }
import ./picture { Picture }
import ./rule { Drawing, Mode, Pair, Rule, Symmetry }

pub fn sketch(rows: Str) -> Picture {
  Picture.of(rows.words().map(row => row.char_list())) else panic("a sketch is a rectangle")
}

// Reads a pair such as "o . > . o".
pub fn sketch_pair(text: Str) -> Pair {
  (before, some(after)) = text.cut('>') else panic("a pair has an arrow")
  Pair { before: sketch(before), after: sketch(after) }
}

// Every sketched rule can use these names.
fn sketch_names() -> Names {
  var all = List<Name>()
  for (symbols, meaning) in [
    ("GH", Meaning(false, ['o', '*'])),
    ("T", Meaning(false, ['.', '~'])),
    ("W", Meaning(true, ['o', '*'])),
    ("O", Meaning(false, ['o'])),
    ("XYZ", Meaning(true, [])),
  ] {
    for symbol in symbols.chars {
      all.push(Name { symbol, meaning: Frozen.of(meaning), line: 1 })
    }
  }

  Names { all }
}

// Commas separate the pairs.
pub fn sketch_rule(mode: Mode, pairs: Str, symmetry: Symmetry = Symmetry {}) -> Rule {
  drawings = pairs.split(',').map(text => Drawing { pair: sketch_pair(text), line: 1 })
  Rule("sketch", mode, symmetry, drawings, sketch_names())
}

pub fn unlocked(rows: Str, wraps: Bool = false) -> Grid {
  start = sketch(rows)
  Grid(start, Picture.filled(start.height(), start.width, grid.free), wraps)
}
