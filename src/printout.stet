// Lays out frames as plain text.
import ./marks
import ./picture { Picture }
import ./program { Program }
import ./rule { Pair }
import ./run { Run }

// Marks go under a grid that's too wide to have them beside it on an old screen.
const page_width = 80
const gap = "   "

pub fn title(run: Run) -> Text {
  change = run.change else return "Frame 0: the start, with seed {run.seed}"
  "Frame {run.frame}: {change.rule.name}"
}

pub fn frame(run: Run) -> Text {
  cells = run.grid.cells
  var lines: List<Text> = [title(run)]
  if run.change is some(change) {
    lines += with_marks(cells, marks.draw(change, cells)) + marks.legend(change)
  } else {
    lines += cells.lines()
  }

  lines.join("\n") + "\n"
}

fn with_marks(cells: Picture, map: Picture) -> List<Text> {
  (left, right) = (cells.lines(), map.lines())
  if 2 * cells.width + gap.size > page_width { return left + ["Changes:"] + right }
  List.filled_by(left.size, row => left[row] + gap + right[row])
}

// Every different way that each rule can face, under the letter that marks it in a frame.
pub fn rules(program: Program) -> Text {
  var lines = List<Text>()
  for rule in program.rules() {
    lines.push(
      "{rule.name}: {rule.mode.name}, {rule.variants.size.with_noun("pair", "different pairs")}"
    )
    for index, variant in rule.variants {
      lines.push("  {marks.letter_for(index).capital} ({marks.origin(variant)})")
      for line in pair_lines(variant.pair) { lines.push("    {line}") }
    }

    lines.push("")
  }

  if lines.is_empty() { "This program has no rules yet." } else { lines.join("\n").trim_end() }
}

pub fn pair_lines(pair: Pair) -> List<Text> {
  (before, after) = (pair.before.lines(), pair.after.lines())
  List.filled_by(before.size, row => {
    between = if row == 0 { " -> " } else { "    " }
    before[row] + between + after[row]
  })
}
