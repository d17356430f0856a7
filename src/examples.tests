import random
import ./parse { parse }
import ./picture { Picture }
import ./run { Run }
import ./sketches { sketch }

fn Example.last_grid(self, seed: Int) -> Picture { run_to_end(@source(), seed) }

fn run_to_end(source: Str, seed: Int) -> Picture {
  var run = Run(parse(source), seed)
  while run.advance() {}
  run.grid.cells
}

fn count(cells: Picture, symbol: Char) -> Int {
  cells.rows.sum(row => row.count(cell => cell == symbol))
}

test "every example file is offered" { expect files.size == Example.all.size }

test "the maze joins all of its rooms, with no loops" {
  var maze = Example.maze.last_grid(each(1..4))
  rooms = 18 * 7
  expect 37 * 15 - count(maze, '#') == rooms + (rooms - 1)

  var waiting: List<(Int, Int)> = [(1, 1)]
  while waiting.pop() is some((row, column)) {
    if maze.at(row, column) == '#' { continue }
    maze.put(row, column, '#')
    waiting += [(row - 1, column), (row + 1, column), (row, column - 1), (row, column + 1)]
  }

  expect count(maze, '#') == 37 * 15
}

test "no frame makes or loses a grain of sand" {
  var run = Run(parse(Example.sand.source()), each(1..4))
  while run.advance() { expect count(run.grid.cells, 'o') == 80 }
  expect run.grid.cells.rows[..8].all(row => not row.has('o'))
}

test "the path is a shortest one" { expect count(Example.path.last_grid(each(1..4)), '*') == 44 }

// How the path example ends, once this is drawn in place of its grid.
fn path_on(start: Picture, seed: Int) -> Picture {
  source = Example.path.source()
  rows = parse(source).grid.cells.lines().join("\n  ")
  run_to_end(source.replace(rows, start.lines().join("\n  ")), seed)
}

test "the path comes in by the nearer of two doors" {
  expect path_on(sketch("S.E. .##. ...."), each(1..9)) == sketch("S*E. .##. ....")
}

// The fewest cells between S and E, on a way over just this character.
fn shortest_way(cells: Picture, floor: Char) -> Int? {
  start = try cells.find('S')
  var waiting = Deque<(Int, Int, Int)>(), seen = Set<(Int, Int)>()
  waiting.push_back((start.row, start.column, 0))
  while waiting.pop_front() is some((row, column, length)) {
    for (down, across) in [
      (row - 1, column),
      (row + 1, column),
      (row, column - 1),
      (row, column + 1),
    ] {
      if not cells.has(down, across) or seen.has((down, across)) { continue }
      seen.add((down, across))
      if cells.at(down, across) == 'E' { return length }
      if cells.at(down, across) == floor { waiting.push_back((down, across, length + 1)) }
    }
  }

  none
}

fn expect_shortest_way(start: Picture, seed: Int) {
  end = path_on(start, seed)
  length = shortest_way(start, '.')
  expect end.lines().map(line => line.replace("*", ".")) == start.lines()
  expect count(end, '*') == (length else 0)
  expect shortest_way(end, '*') == length
}

test "the path is a shortest way on any grid, and all else is as it was drawn" (seed: Int) {
  var rng = random.new(seed)
  (height, width, walls) = (1 + rng.below(8), 2 + rng.below(7), rng.below(5))
  var symbols =
    List.filled_by(height * width, _ => Char(if rng.below(10) < walls { '#' } else { '.' }))
  symbols[0] = 'S'
  symbols[1] = 'E'
  rng.shuffle(edit symbols)
  start = Picture.filled_by(height, width, (row, column) => symbols[row * width + column])
  expect_shortest_way(start, seed)
}

test "the path copes with no walls, no way, ends that touch, and doors with the same count" {
  start = sketch(
    each(
      "SE",
      "S.E",
      "S#E",
      "SE ..",
      "S.. ... ..E",
      "S.#. .#.E",
      "SE. .#. ...",
      "S.E .#. .#. ...",
      "S..E .##. .##. .##. ....",
    )
  )
  expect_shortest_way(each(start, start.turned()), each(1..5))
}

test "the frogs and toads swap sides" {
  expect Example.frogs.last_grid(each(1..4)).lines() == ["<<<<.>>>>"]
}

test "the triangle has the odd numbers of Pascal's first 16 rows" {
  expect count(Example.triangle.last_grid(1), '^') == 81
}

test "every grain of the layers keeps its kind and its color, and sinks as far as it can" {
  program = parse(Example.layers.source())
  var run = Run(program, each(1..4))
  while run.advance() {
    expect "o*%&".chars.all(kind => count(run.grid.cells, kind) == 18)
  }

  expect Set.of("o*%&~".chars.filter_map(kind => program.color_of(kind)?.name)).size == 5
  for column in run.grid.cells.turned().lines() { expect not column.trim_chars("~").has('~') }
  expect run.grid.cells.rows[..8].all(row => row.count(cell => cell == '~') == 24)
}
