// Lays out frames as plain text.
import ./marks
import ./picture { Picture }
import ./run { Run }

// Marks go under a grid that's too wide to have them beside it on an old screen.
const page_width = 80
const gap = "   "

pub fn title(run: Run) -> Text {
  change = run.change else return "Frame 0: the start, with seed {run.seed}"
  "Frame {run.frame}: {change.rule.name}"
}

pub fn frame(run: Run) -> Text {
  cells = run.grid.cells
  var lines: List<Text> = [title(run)]
  if run.change is some(change) {
    lines += with_marks(cells, marks.draw(change, cells)) + marks.legend(change)
  } else {
    lines += cells.lines()
  }

  lines.join("\n") + "\n"
}

fn with_marks(cells: Picture, map: Picture) -> List<Text> {
  (left, right) = (cells.lines(), map.lines())
  if 2 * cells.width + gap.size > page_width { return left + ["Changes:"] + right }
  List.filled_by(left.size, row => left[row] + gap + right[row])
}
