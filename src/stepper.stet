// The screen on which frames are stepped through with the keyboard.
import unicode
import extra/term_ui as ui
import extra/tui { Style }
import ./marks
import ./printout
import ./program { Color, Program }
import ./run { Change, Run }
import ./timeline { Timeline }

table Pace | label: Str     | beat: Duration? {
  paused   | ""             | none
  playing  | "playing"      | 80ms
  rushing  | "fast forward" | 10ms
}

// A rush takes fewer frames at a time on a larger grid, so that it keeps answering keys.
const cells_per_rush = 20_000

const gap = "   "

pub type Stepper {
  program: Program,
  timeline: Timeline,
  pace: Pace = :paused,
  top: Int = 0,  // How far the page is scrolled.
  left: Int = 0,
}
  // It shows the frames that its program has for the seed on the screen.
  claim if Run(@program, @timeline.current.seed) returns start { identical(@timeline.start, start) }
  claim every method { identical(@program, old @program) }

pub spec fn Stepper.seed(self) -> Int { @timeline.current.seed }

pub fn Stepper.new(program: Program, seed: Int) -> Stepper {
  claim identical(result.program, program) and result.seed() == seed

  Stepper { program, timeline: Timeline(program, seed) }
}

pub fn Stepper.show(edit self) {
  // Only the n key changes the seed.
  claim @seed() == (old self).seed() or ui.is_pressed(:char('n')) returned true

  @handle_keys()
  @keep_pace()

  status = if @timeline.is_finished() { "finished" } else { @pace.label }
  ui.label(printout.title(@timeline.current) + gap + status, style: Style { bold: true })
  ui.with_size((columns, rows) => @show_page(columns, rows))
  ui.label(
    "←/→ step  space play  b begin  e end  n next seed (now {@timeline.current.seed})  q quit"
  )
}

fn Stepper.handle_keys(edit self) {
  seed = @timeline.current.seed
  if ui.is_pressed(:right) or ui.is_pressed(:enter) {
    @pace = :paused
    @timeline.forward()
  }

  if ui.is_pressed(:left) {
    @pace = :paused
    @timeline.back()
  }

  if ui.is_pressed(:char(' ')) {
    @pace = if @pace == :paused { :playing } else { :paused }
  }

  if ui.is_pressed(:char('e')) or ui.is_pressed(:end) { @pace = :rushing }
  if ui.is_pressed(:char('b')) or ui.is_pressed(:home) { @restart(seed) }
  if ui.is_pressed(:char('n')) { @restart(seed +% 1) }  // The smallest seed follows the largest.
  if ui.is_pressed(:char('q')) or ui.is_pressed(:escape) { ui.quit() }
}

fn Stepper.restart(edit self, seed: Int) {
  @pace = :paused
  @timeline = Timeline(@program, seed)
}

fn Stepper.keep_pace(edit self) {
  beat = @pace.beat else return
  if not ui.every("pace", beat) { return }

  area = @program.grid.cells.width * @program.grid.cells.height()
  frames = if @pace == :rushing { cells_per_rush.ceil_div(area) } else { 1 }
  for _ in 0..frames { @timeline.forward() }
  if @timeline.is_finished() { @pace = :paused }
}

fn Stepper.show_page(edit self, columns: Int, rows: Int) {
  lines = page(@timeline.current, @program)
  width =
    lines.map(line => line.sum(run => run.text.char_count())).max() else panic("a page has a grid")
  overflows = width > columns or lines.size > rows
  visible_rows = if overflows { rows - 1 } else { rows }

  if ui.is_pressed(:char('w')) or ui.is_pressed(:up) { @top -= 2 }
  if ui.is_pressed(:char('s')) or ui.is_pressed(:down) { @top += 2 }
  if ui.is_pressed(:char('a')) { @left -= 8 }
  if ui.is_pressed(:char('d')) { @left += 8 }
  @top = @top.clamp(0, max(lines.size - visible_rows, 0))
  @left = @left.clamp(0, max(width - columns, 0))

  ui.canvas((edit frame) => {
    for row, line in lines { frame.put_row(-@left, row - @top, line) }
  })

  if overflows {
    ui.label("There's more: scroll with w a s d", style: Style { dim: true })
  }
}

// The grid with its marks beside it, and under them the rule's pictures as they were used.
fn page(run: Run, program: Program) -> List<List<tui.Run>> {
  cells = run.grid.cells
  var lines = List.filled_by(
    cells.height(),
    row => List.filled_by(cells.width, column => cell(run, program, row, column)),
  )
  change = run.change else return lines

  for row, text in marks.draw(change, cells).lines() {
    lines[row].push(tui.Run { text: gap + text })
  }

  for text in marks.legend(change) + used_pairs(change) { lines.push([tui.Run { text }]) }
  lines
}

fn cell(run: Run, program: Program, row: Int, column: Int) -> tui.Run {
  symbol = run.grid.cells.at(row, column)
  has_changed = run.change is some(change) and change.previous.at(row, column) != symbol
  tui.Run {
    text: "{symbol}",
    style: Style { color: ink(program.color_of(symbol)), reverse: has_changed },
  }
}

table ink(color: Color?) -> tui.Color {
  none           => :usual
  some(:red)     => :red
  some(:green)   => :green
  some(:yellow)  => :yellow
  some(:blue)    => :blue
  some(:magenta) => :magenta
  some(:cyan)    => :cyan
}

// The pairs that made this change, side by side.
fn used_pairs(change: Change) -> List<Text> {
  var lines: List<Text> = [""]
  for index, variant in change.rule.variants {
    if not change.patches.any(patch => patch.variant == index) { continue }

    lines[0].add("{marks.letter_for(index).capital}: ")
    indent = lines[0].char_count()
    for row, text in printout.pair_lines(variant.pair) {
      if row == lines.size { lines.push("") }
      lines[row] = unicode.pad_end(lines[row], indent) + text + gap
    }
  }

  lines
}
