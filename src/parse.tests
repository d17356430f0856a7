import ./sketches { sketch, sketch_pair }

const sample = """
  grid
    #ñ.
    #..
  lock #
  lock
    ..x
    ...

  repeat 3
    first
      rule la caída: everywhere, mirror
        ñ?    .?
        ?. -> ?ñ

        -> -> <-
  """

test "a program's grid, locks, groups and pictures are read" {
  program = parse(sample)
  expect program.grid.cells == sketch("#ñ. #..")
  expect program.grid.locks.value == sketch("x.x x..")

  [:group(outer)] = program.steps else panic("one group")
  [:group(inner)] = outer.steps else panic("one group inside it")
  [:rule(fall)] = inner.steps else panic("one rule inside that")
  expect outer.kind == :repeat(3) and inner.kind == :first
  expect fall.name == "la caída" and fall.mode == :everywhere
  expect fall.variants.map(variant => variant.line) == [12, 12, 15, 15]
  expect fall.variants[0].pair == sketch_pair("ñ? ?. > .? ?ñ")
  expect fall.variants[2].pair == Pair { before: sketch("->"), after: sketch("<-") }
}

fn locks_of(lock_lines: Str) -> Picture { parse("grid\n #Eñ\n .x#\n{lock_lines}").grid.locks.value }

test "a lock covers each character that it lists, and no other" {
  expect locks_of("") == sketch("... ...")
  expect locks_of(each("lock # E", "lock E #", "lock #E", "lock #\tE #")) == sketch("xx. ..x")
  expect locks_of("lock # E ñ") == sketch("xxx ..x")

  // In a list, x and . are characters like any other.
  expect locks_of("lock x") == sketch("... .x.")
  expect locks_of("lock .") == sketch("... x..")
}

test "locks add up, and a later one frees nothing" {
  expect locks_of("lock #\nlock E") == sketch("xx. ..x")
  expect locks_of("lock E\nlock\n ...\n x..\nlock\n ..x\n ...") == sketch(".xx x..")
  expect parse("lock a\ngrid\n ab").grid.locks.value == sketch("x.")
}

// A bar stands for the end of a line.
fn expect_mistake(source: Str, line: Int, words: Str) {
  _ = parse(source.replace("|", "\n")) catch mistake {
    expect mistake.line == line
    expect mistake.message.contains(words)
    return
  }

  panic("the mistake wasn't noticed")
}

test "mistakes in a grid or its locks" {
  expect_mistake("", 1, "no grid")
  expect_mistake("grid|ab", 1, "needs a picture")
  expect_mistake("grid 3| a", 1, "line of its own")
  expect_mistake("grid| a|grid| b", 3, "only one grid")
  expect_mistake("grid| ab| c", 3, "1 wide, but the top row of its picture is 2")
  expect_mistake("grid| ab|  c", 3, "line up")
  expect_mistake("grid| a b", 2, "spaces")
  expect_mistake("grid| a?", 2, "only for rules")
  expect_mistake("grid| 🦙", 2, "one cell wide")
  expect_mistake("grid| a|lock b", 3, "no 'b'")
  expect_mistake("grid| a|lock a| x", 3, "not both")
  expect_mistake("grid| a|lock| a", 4, "'x' for a locked cell")
  expect_mistake("grid| a|lock| xx", 3, "the grid is 1 wide and 1 tall")
}

test "mistakes in a color" {
  expect_mistake(each("color", "color red", "color red a| b"), 1, "on one line")
  expect_mistake("color rojo a", 1, "Choose from red, green")
}

test "mistakes in a group" {
  expect_mistake("repeet", 1, "don't know 'repeet'")
  expect_mistake("repeat", 1, "needs rules")
  expect_mistake(
    each("repeat 0", "repeat -1", "repeat x", "repeat 99999999999999999999"),
    1,
    "can't repeat",
  )
  expect_mistake("random 2", 1, "line of its own")
  expect_mistake("first| lock a", 2, "inside a group")
}

test "mistakes in a rule" {
  expect_mistake(each("rule", "rule r once", "rule : once"), 1, "name and a colon")
  expect_mistake(each("rule r:", "rule r: once everywhere"), 1, "either")
  expect_mistake("rule r: once rotat", 1, "don't know 'rotat'")
  expect_mistake("rule r: once", 1, "needs a picture")
  expect_mistake("rule r: once| a->b", 2, "side by side")
  expect_mistake("rule r: once| a b", 2, "put '->'")
  expect_mistake("rule r: once| a -> b| c -> d", 3, "leave a blank line")
  expect_mistake("rule r: once| a -> bb", 2, "after picture is 2 wide")
  expect_mistake("rule r: once| a -> b| c dd", 3, "this row is 2 wide")
}

test "a damaged program is read, or is refused at one of its lines" (damage: List<(u16, Char?)>) {
  var symbols = sample.char_list()
  for (position, replacement) in damage.first_items(4) {
    at = Int(position) % symbols.size
    if replacement is some(symbol) { symbols[at] = symbol } else { _ = symbols.remove(at) }
  }

  var source = ""
  for symbol in symbols { source.push_char(symbol) }
  _ = parse(source) catch mistake { expect 1 <= mistake.line <= source.lines().size }
}
