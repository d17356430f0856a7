// Reads a program. parse/outline nests its lines, and this hands each block to the module in parse/
// that reads its kind. Reading stops at the first mistake, so the order here decides which one is
// reported, apart from the choice that parse/blame makes among a picture's rows. The messages are
// for a beginner with nobody to ask, so each says how to put the mistake right.
import ./grid { Grid }
import ./parse/blame
import ./parse/colors { parse_color }
import ./parse/lets
import ./parse/locks { has_locks, parse_locks }
import ./parse/outline { Block, Mistake, Stray }
import ./parse/pictures { parse_grid }
import ./parse/steps { parse_step }
import ./picture { Picture }
import ./program { Coloring, Program, Step }

pub fn parse(source: Str) -> Program {
  // A cell is locked just when one of the program's `lock` lines asks for it.
  claim if succeeds {
    any outline.read_blocks(text) returned blocks {
      text == source and has_locks(result, blocks.filter(block => block.line.keyword() == :lock))
    }
  }

  // Its names are those of all its `let` lines, wherever they are.
  claim if succeeds {
    any outline.read_blocks(_) returned blocks {
      lets.parse_lets(blocks.filter(block => block.line.keyword() == :let)) returns names
        and result.names == names
    }
  }

  // The grid wraps just when one of the lines outside any group says `wrap`, wherever it is.
  claim if succeeds {
    any outline.read_blocks(_) returned blocks {
      result.grid.wraps == blocks.any(block => block.line.keyword() == :wrap)
    }
  }

  // No name is in the starting grid, and every rule knows all of the names.
  claim if succeeds {
    result.names.are_absent_from(result.grid.cells)
      and every step in result.steps { step.knows(result.names) }
  }

  var start: Picture? = none, lock_blocks = List<Block>(), steps = List<Step>()
  var colors = List<Coloring>(), wraps = false
  blocks = outline.read_blocks(source) catch Stray(stray) { fail blame.stray_mistake(stray) }
  names = lets.parse_lets(blocks.filter(block => block.line.keyword() == :let))
  blame.expect_no_split_rules(blocks)
  for at, block in blocks {
    invariant lock_blocks == blocks[..at].filter(each => each.line.keyword() == :lock)
    invariant wraps == blocks[..at].any(each => each.line.keyword() == :wrap)

    match block.line.keyword() {
      some(:grid) if start is none => start = parse_grid(block, names)
      some(:grid) => fail block.line.mistake("a program has only one grid, and this is the second")
      some(:wrap) if wraps => fail block.line.mistake(
        "one 'wrap' holds for the whole program, and this is the second. Take it out"
      )
      some(:wrap) => {
        expect_wrap_alone(block)
        wraps = true
      }
      some(:let) => {}
      some(:lock) => lock_blocks.push(block)
      some(:color) => colors += parse_color(block, names)
      some(:rule | :repeat | :first | :random) | none => steps.push(parse_step(block, names))
    }
  }

  cells = start else fail Mistake {
    line: 1,
    message: "there's no grid. Write 'grid', and draw one under it, indented",
  }

  Program { grid: Grid(cells, parse_locks(lock_blocks, names, cells), wraps), names, steps, colors }
}

fn expect_wrap_alone(block: Block) {
  if block.line.after_keyword() is not none {
    fail block.line.mistake("'wrap' goes on a line of its own. Take out the words after it")
  }

  if not block.children.is_empty() {
    fail block.line.mistake(
      "'wrap' has nothing under it. It holds for the whole program, so don't indent the lines after it"
    )
  }
}
