import ./parse { parse }

const walk = "grid\n o...\nrepeat\n rule walk: once\n  o. -> .o"
const endless = "grid\n o...\nrepeat\n rule wander: once, rotate\n  o. -> .o"
const right = "\u{1b}[C"
const left = "\u{1b}[D"

type Player { stepper: Stepper, session: ui.Session }

fn Player.new(source: Str, size: (Int, Int) = (80, 24), seed: Int = 1) -> Player {
  Player { stepper: Stepper(parse(source), seed), session: ui.Session.new(size) }
}

fn Player.screen(edit self) -> tui.Frame {
  @session.render((edit provider) => with ui.View = edit provider { @stepper.show() })
}

fn Player.press(edit self, keys: Str) -> Text {
  @session.send_keys(keys)
  @screen().text()
}

fn Player.wait(edit self, time: Duration) -> Text {
  @session.advance(time)
  @screen().text()
}

test "the arrows step, and stop at each end" {
  var player = Player(walk)
  expect player.press(left).starts_with("Frame 0: the start, with seed 1\no...\n")
  expect player.press(right.repeat(5)).starts_with("Frame 3: walk   finished\n...o   ..AA\n")
  expect player.press(left)
    .starts_with("Frame 2: walk\n..o.   .AA.\nA = walk (line 5), 1 patch\nA: o. -> .o\n")
  expect player.screen().runs()[1].filter(run => run.style.reverse).map(run => run.text) == [".o"]
}

test "each pair that was used is drawn as it faced" {
  var player = Player("grid\n o.\n ..\nrule grow: everywhere, rotate\n o. -> ?o")
  expect player.press(right).contains("A: o. -> ?o   B: o -> ?\n                 .    o\n")
}

test "a pair is shown with its names, and not what they matched" {
  var player = Player("grid\n *.\nlet G = o *\nrule slide: once\n G. -> .G")
  expect player.press(right).contains(".*   AA\nA = slide (line 5), 1 patch\nA: G. -> .G\n")
}

test "a patch that runs over an edge is shown on both sides, forward and backward" {
  var player = Player("wrap\n{walk}")
  shown = "Frame 4: walk\no...   A..A\nA = walk (line 6), 1 patch\nA: o. -> .o\n"
  expect player.press(right.repeat(4)).starts_with(shown)
  expect player.press(right + left).starts_with(shown)
}

test "a character has the last color that it was given" {
  var player = Player("color red o .\ncolor yellow o\n{walk}")
  expect player.screen().runs()[1].map(run => (run.text, run.style.color))
    == [("o", :yellow), ("...", :red)]
}

fn colors_after_a_step(color_lines: Str) -> List<(Text, tui.Color)> {
  lets = "let G = o * @\nlet W = not o .\nlet X = any"
  var player = Player("grid\n o*#..\n{color_lines}\n{lets}\nrule r: once\n .. -> .@")
  _ = player.press(right)
  player.screen()
    .runs()[1]
    .filter(run => run.style.color != :usual)
    .map(run => (run.text, run.style.color))
}

// The @ isn't in the starting grid.
test colors_after_a_step {
  "color red G"               => [("o*", :red), ("@", :red)]
  "color red W"               => [("*#", :red), ("@", :red)]
  "color red G\ncolor blue *" => [("o", :red), ("*", :blue), ("@", :red)]
  "color blue *\ncolor red G" => [("o*", :red), ("@", :red)]
  "color red X\ncolor blue W" => [("o", :red), ("*#", :blue), (".", :red), ("@", :blue)]
  "color blue W\ncolor red X" => [("o*#.", :red), ("@", :red)]
}

test "each color is shown as itself" {
  color = each(Color.all)
  var player = Player("color {color.name} o\n{walk}")
  expect "{player.screen().runs()[1][0].style.color}" == color.name
}

test "an arrow pauses, and so does reaching the end" {
  var player = Player(walk)
  expect not player.press(" " + each(left, right)).contains("playing")
  _ = player.press("e")
  _ = player.wait(10ms)
  expect player.stepper.pace == :paused
}

test "End, Escape and the up and down arrows do what their letters do" {
  (key, letter) = each(("\u{1b}[F", "e"), ("\u{1b}", "q"), ("\u{1b}[A", "w"), ("\u{1b}[B", "s"))
  tall = "grid\n 1\n 2\n 3\n 4\n 5\n 6\n 7\n 8\n 9"
  var by_key = Player(tall, (80, 6)), by_letter = Player(tall, (80, 6))
  expect by_key.press("s{key}") == by_letter.press("s{letter}")
  expect by_key.session.has_quit() == by_letter.session.has_quit()
}

test "space plays and pauses" {
  var player = Player(walk)
  expect player.press(" ").contains("playing")
  expect player.wait(80ms).starts_with("Frame 1:")
  _ = player.press(" ")
  expect player.wait(1s).starts_with("Frame 1:")
}

test "e rushes to the end, and b and n begin again" {
  var player = Player(walk)
  _ = player.press("e")
  expect player.wait(10ms).starts_with("Frame 3: walk   finished")
  expect player.press("b").starts_with("Frame 0: the start, with seed 1\n")
  expect player.press("n").starts_with("Frame 0: the start, with seed 2\n")
}

test "b and Home keep the seed, and pause" {
  begin = each("b", "\u{1b}[H")
  var player = Player(endless, seed: 7)
  expect player.press("{right} {begin}").starts_with("Frame 0: the start, with seed 7\n")
  expect player.press("n{right}{begin}").starts_with("Frame 0: the start, with seed 8\n")
  expect player.screen().text().contains("(now 8)")
}

test "the smallest seed follows the largest" {
  var player = Player(walk, seed: Int.max_value())
  expect player.press("n").starts_with("Frame 0: the start, with seed {Int.min_value()}\n")
}

test "a rush through a program that never ends still answers keys" {
  var player = Player(endless)
  _ = player.press("e")
  expect player.wait(10ms).contains("fast forward")
  _ = player.press("q")
  expect player.session.has_quit()
}

test "a large grid scrolls as far as its corners" {
  dots = ".".repeat(59)
  var player = Player("grid\n <{dots}\n" + " .{dots}\n".repeat(9) + " {dots}>", (40, 8))
  far = player.press("sd".repeat(9))
  expect far.has('>') and not far.has('<') and far.contains("scroll with")
  near = player.press("wa".repeat(3))
  expect near.has('<') and not near.has('>')
}

test "a tiny screen is no trouble" {
  var player = Player(walk, (each(0..3), each(0..4)))
  _ = player.press("{right}sd")
  expect player.stepper.timeline.current.frame == 1
}
