// The second half of reading a program: turns an outline into a grid, rules and groups. Its
// messages are for a beginner with nobody to ask, so each says how to put the mistake right.
import ./grid { Grid }
import ./parse/blame { rows_under }
import ./parse/keywords { arrow }
import ./parse/colors { parse_color }
import ./parse/lets
import ./parse/locks { has_locks, parse_locks }
import ./parse/pictures { parse_grid, parse_picture }
import ./names { Meaning, Names }
import ./parse/outline { Block, Comment, Line, Mistake, Stray }
import ./parse/rule_line { RuleLine, gives_options, parse_rule_line }
import ./picture { Picture, wildcard }
import ./program { Color, Coloring, Group, GroupKind, Program, Rounds, Step }
import ./rule { Drawing, Mode, Pair, Rule, Symmetry }

pub fn parse(source: Str) -> Program {
  // A cell is locked just when one of the program's `lock` lines asks for it.
  claim if succeeds {
    any outline.read_blocks(text) returned blocks {
      text == source and has_locks(result, blocks.filter(block => block.line.keyword() == :lock))
    }
  }

  // Its names are those of all its `let` lines, wherever they are.
  claim if succeeds {
    any outline.read_blocks(_) returned blocks {
      lets.parse_lets(blocks.filter(block => block.line.keyword() == :let)) returns names
        and result.names == names
    }
  }

  // The grid wraps just when one of the lines outside any group says `wrap`, wherever it is.
  claim if succeeds {
    any outline.read_blocks(_) returned blocks {
      result.grid.wraps == blocks.any(block => block.line.keyword() == :wrap)
    }
  }

  // No name is in the starting grid, and every rule knows all of the names.
  claim if succeeds {
    result.names.are_absent_from(result.grid.cells)
      and every step in result.steps { step.knows(result.names) }
  }

  var start: Picture? = none, lock_blocks = List<Block>(), steps = List<Step>()
  var colors = List<Coloring>(), wraps = false
  blocks = outline.read_blocks(source) catch Stray(stray) { fail blame.stray_mistake(stray) }
  names = lets.parse_lets(blocks.filter(block => block.line.keyword() == :let))
  blame.expect_no_split_rules(blocks)
  for at, block in blocks {
    invariant lock_blocks == blocks[..at].filter(each => each.line.keyword() == :lock)
    invariant wraps == blocks[..at].any(each => each.line.keyword() == :wrap)

    match block.line.keyword() {
      some(:grid) if start is none => start = parse_grid(block, names)
      some(:grid) => fail block.line.mistake("a program has only one grid, and this is the second")
      some(:wrap) if wraps => fail block.line.mistake(
        "one 'wrap' holds for the whole program, and this is the second. Take it out"
      )
      some(:wrap) => {
        expect_wrap_alone(block)
        wraps = true
      }
      some(:let) => {}
      some(:lock) => lock_blocks.push(block)
      some(:color) => colors += parse_color(block, names)
      some(:rule | :repeat | :first | :random) | none => steps.push(parse_step(block, names))
    }
  }

  cells = start else fail Mistake {
    line: 1,
    message: "there's no grid. Write 'grid', and draw one under it, indented",
  }

  Program { grid: Grid(cells, parse_locks(lock_blocks, names, cells), wraps), names, steps, colors }
}

fn expect_wrap_alone(block: Block) {
  if block.line.after_keyword() is not none {
    fail block.line.mistake("'wrap' goes on a line of its own. Take out the words after it")
  }

  if not block.children.is_empty() {
    fail block.line.mistake(
      "'wrap' has nothing under it. It holds for the whole program, so don't indent the lines after it"
    )
  }
}

fn parse_step(block: Block, names: Names) -> Step {
  claim if succeeds { result.knows(names) }

  // A rule or a group is of the kind that its first word names.
  claim if succeeds {
    match result {
      :rule(_) => block.line.keyword() == :rule
      :group(group) => match group.kind {
        :repeat(_) => block.line.keyword() == :repeat
        :first => block.line.keyword() == :first
        :random => block.line.keyword() == :random
      }
    }
  }

  match block.line.keyword() {
    some(:rule) => :rule(Frozen.of(parse_rule(block, names)))
    some(:repeat) => parse_group(block, :repeat(parse_rounds(block.line)), names)
    some(:first) => parse_group(block, :first, names)
    some(:random) => parse_group(block, :random, names)
    some(:grid | :wrap | :let | :lock | :color) => fail block.line.mistake(
      "'{block.line.first_word()}' can't be inside a group. Move it to the left edge"
    )
    none => fail block.line.mistake(
      "I don't know '{block.line.first_word()}'. Begin with {keywords.choices()}, or indent the line if it's part of a picture"
    )
  }
}

fn parse_group(block: Block, kind: GroupKind, names: Names) -> Step {
  claim if succeeds {
    result is :group(group) and group.kind == kind and group.steps.size == block.children.size
  }

  claim if succeeds { result.knows(names) }

  if kind is not :repeat(_) { block.line.expect_keyword_alone() }
  if block.children.is_empty() {
    fail block.line.mistake("'{block.line.first_word()}' needs rules or groups under it, indented")
  }

  blame.expect_no_split_rules(block.children)
  var steps = List<Step>()
  for child in block.children { steps.push(parse_step(child, names)) }
  :group(Frozen.of(Group { kind, steps }))
}

fn parse_rounds(line: Line) -> Rounds? {
  word = try line.after_keyword()
  if word.to_int() is some(number) and Rounds.of(number) is some(rounds) { return rounds }
  fail line.mistake(
    "I can't repeat '{word}' times. Write 'repeat' alone, or with a count such as 'repeat 10'"
  )
}

fn parse_rule(block: Block, names: Names) -> Rule {
  // A rule turns just when it says `rotate`, and mirrors just when it says `mirror`.
  claim if succeeds {
    any Rule.new(_, mode, symmetry, _, _) returned made {
      made == result and gives_options(block.line.text, mode, symmetry)
    }
  }

  RuleLine { name, mode, symmetry } = parse_rule_line(block.line.text, block.line.number)
  Rule(name, mode, symmetry, parse_drawings(rows_under(block), names), names)
}

// Blank lines separate a rule's pairs.
fn parse_drawings(lines: [Line], names: Names) -> List<Drawing> {
  var drawings = List<Drawing>(), from = 0
  for to in 1..=lines.size {
    if to == lines.size or lines[to].blank_above is not none {
      drawings.push(parse_drawing(lines[from..to], names))
      from = to
    }
  }

  drawings
}

// The line is these two rows with an arrow between them, or with no arrow at all.
spec fn draws(line: Line, before: [Char], after: [Char]) -> Bool {
  words = line.text.words().list()
  (if words.has(arrow) { words.size == 3 and words[1] == arrow } else { words.size == 2 })
    and before == words[0].char_list()
    and after == words[words.size - 1].char_list()
}

fn parse_drawing(lines: [Line], names: Names) -> Drawing {
  // The pictures are as they were drawn, and an arrow with one picture isn't taken for the other.
  claim if succeeds {
    result.pair.before.height() == lines.size and every at, line in lines {
      draws(line, result.pair.before.rows[at], result.pair.after.rows[at])
    }
  }

  var has_arrow = false
  for line in lines {
    if not parse_pair_row(line).has_arrow { continue }
    if has_arrow {
      fail line.mistake(
        "a pair of pictures has just one '{arrow}'. To begin another pair, leave a blank line"
      )
    }

    has_arrow = true
  }

  top = lines[0]
  if not has_arrow {
    fail top.mistake("put '{arrow}' between the two pictures, on one of their rows")
  }

  before = parse_picture(lines, line => parse_pair_row(line).before)
  after = parse_picture(lines, line => parse_pair_row(line).after)
  if not before.is_same_size(after) {
    fail top.mistake(
      "the before picture is {before.width} wide, but the after picture is {after.width} wide"
    )
  }

  unmatched = names.all.map(name => name.symbol).filter(symbol => before.find(symbol) is none)
  for at, row in after.rows {
    if row.first_where(symbol => unmatched.has(symbol)) is some(symbol) {
      fail lines[at].mistake(
        "the name '{symbol}' isn't in this pair's before picture, so it has no character to write. Put it there too, or draw a plain character here"
      )
    }
  }

  Drawing { pair: Pair { before, after }, line: top.number }
}

type PairRow { before: Text, after: Text, has_arrow: Bool }

fn parse_pair_row(line: Line) -> PairRow {
  if blame.pair_row_mistake(line) is some(mistake) { fail mistake }

  match line.text.words().list() {
    [before, after] => PairRow { before, after, has_arrow: false }
    [before, middle, after] if middle == arrow => PairRow { before, after, has_arrow: true }
    else => fail line.mistake(
      "draw the before and after pictures side by side, with spaces only between them, as in 'o. {arrow} .o'"
    )
  }
}
