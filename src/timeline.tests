import ./parse { parse }

const wandering = """
  grid
    o...
    ...o
  repeat 150
    random
      rule one moves: once, rotate
        o. -> .o
      rule all move: everywhere, rotate
        o. -> .o
  """

type Move = forward(u8) | back(u8)

test "a seed gives the same frames, however they're stepped through" (
  seed: Int,
  moves: List<Move>,
) {
  program = parse(wandering)
  var run = Run(program, seed)
  var frames: List<Run> = [run]
  while run.advance() { frames.push(run) }

  var timeline = Timeline(program, seed), at = 0
  for move in moves.first_items(6) {
    match move {
      :forward(count) => {
        for _ in 0..count { timeline.forward() }
        at = min(at + count, frames.size - 1)
      }
      :back(count) => {
        for _ in 0..count { timeline.back() }
        at = max(at - count, 0)
      }
    }

    expect timeline.current.frame == at
    expect timeline.current.grid == frames[at].grid
    expect timeline.current.change == frames[at].change
  }
}

test "a long run saves few frames, and can still go back to its start" {
  program = parse(wandering.replace("repeat 150", "repeat"))
  var timeline = Timeline(program, 1)
  for _ in 0..5000 { timeline.forward() }
  expect timeline.current.frame == 5000 and timeline.saved.size < 30

  for _ in 0..5000 { timeline.back() }
  expect timeline.current.frame == 0 and timeline.current.grid == program.grid
}
