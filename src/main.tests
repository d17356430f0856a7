// These tests run the real main on a simulated machine.
import extra/tui
import server/scenarios {
  CommandResult, HostProcess, becomes_true, run_command, start_command, write_file,
}

const drop = """
  grid
    o.o
    ..#
    ...
  repeat
    rule fall: everywhere
      o -> .
      .    o
  """

const endless = "grid\n aaaaaaaa\nrepeat\n rule flip: once\n  a -> b\n\n  b -> a"

fn with_tool(scene: fn()) {
  scenarios.run(main, autostart: false, files: [("drop", drop), ("endless", endless)], scene)
}

test "run prints each frame with its marks" with scenarios {
  with_tool(() => {
    expect run_command("run drop") == CommandResult {
      stdout: """
        Frame 0: the start, with seed 1
        o.o
        ..#
        ...

        Frame 1: fall
        ..o   A..
        o.#   A..
        ...   ...
        A = fall (line 7), 1 patch

        Frame 2: fall
        ..o   ...
        ..#   A..
        o..   A..
        A = fall (line 7), 1 patch

        Finished at frame 2.

        """,
    }
  })
}

test "no frame changes a cell that's marked to be left alone" with scenarios {
  with_tool(() => {
    write_file("flood", "grid\n #.E..S\nlock # E\nlock\n ....x.\nrepeat\n rule r: once\n  ? -> ~")
    expect run_command("run flood --last").stdout == "#~E~.~\n"
    expect run_command("run flood").stdout.ends_with("Finished at frame 3.\n")
  })
}

test "a wide grid has its marks under it" with scenarios {
  with_tool(() => {
    dots = ".".repeat(38)
    write_file("wide", "grid\n a{dots}\nrule r: once\n a -> b")
    expect run_command("run wide").stdout.contains("b{dots}\nChanges:\nA{dots}\n")

    fewer = dots[1..]
    write_file("narrower", "grid\n a{fewer}\nrule r: once\n a -> b")
    expect run_command("run narrower").stdout.contains("b{fewer}   A{fewer}\n")
  })
}

test "--frames stops early, and --last prints one grid" with scenarios {
  with_tool(() => {
    expect run_command("run drop --last") == CommandResult { stdout: "..o\n..#\no..\n" }
    expect run_command("run drop --last --frames 0").stdout == "o.o\n..#\n...\n"
    expect run_command("run drop --frames 2").stdout.ends_with("Finished at frame 2.\n")
    expect run_command("run endless --frames 5").stdout
      .ends_with("Stopped at frame 5, with more to come.\n")
  })
}

test "the seed decides the frames" with scenarios {
  with_tool(() => {
    first = run_command("run endless --frames 20 --seed 7")
    expect run_command("run endless --frames 20 --seed 7") == first
    expect run_command("run endless --frames 20 --seed 8").stdout.lines()[1..]
      != first.stdout.lines()[1..]
  })
}

test "negative and large seeds have their own luck" with scenarios {
  with_tool(() => {
    seeds = [0, 1, -1, (1 << 32) + 1, Int.max_value(), Int.min_value()]
    expect Set.of(seeds.map(seed => printed_frames("--seed {seed}")[1..].join(""))).size
      == seeds.size
  })
}

test "each failure has a message and an exit code" with scenarios {
  with_tool(() => {
    write_file("ragged", "grid\n ab\n c")
    write_file("latin", [u8(0xf1)])
    expect run_command("run ragged") == CommandResult {
      exit_code: 1,
      stderr: "pictures: ragged, line 3: this row is 1 wide, but the top row of its picture is 2 wide\n",
    }

    expect run_command("run latin") == CommandResult {
      exit_code: 2,
      stderr: "pictures: latin: save this file as UTF-8 text, and try again\n",
    }

    expect run_command("run x")
      == CommandResult { exit_code: 2, stderr: "pictures: x: no such file or folder\n" }
    expect run_command("run drop --frames -1").exit_code == 2
  })
}

// Every command that reads a program refuses this one, in these words.
fn expect_refused(source: Str, line: Int, message: Str) {
  write_file("a.txt", source)
  for command in ["run", "step", "rules"] {
    expect run_command("{command} a.txt")
      == CommandResult { exit_code: 1, stderr: "pictures: a.txt, line {line}: {message}\n" }
  }
}

test "an arrow with one picture is told which side is missing" with scenarios {
  (source, line, side) = each(
    ("grid\n  a.\n  b.\nrule slide: once\n  a. -> .a\n  b. ->\n", 6, "after"),
    ("grid\n  o.\nrule rub out: once\n  o -> \n", 4, "after"),
    ("grid\n  o.\nrule appear: once\n  -> o\n", 4, "before"),
  )
  with_tool(
    () => expect_refused(
      source,
      line,
      "this row of the {side} picture is missing. Draw an empty cell as '.', and not as a space",
    )
  )
}

test "a picture can look like an arrow" with scenarios {
  source = "grid\n  ->.\nrule fly: once\n  ->. -> .->\nrule turn back: once\n  -> -> <-\n"
  with_tool(() => expect_prints("run a.txt --last", source, ".<-\n"))
}

test "a semicolon in a picture is a mistake" with scenarios {
  (source, line) = each(
    ("grid\n  o;.\n  .;.\nrule fall: once\n  o -> .\n  .    o\n", 2),
    ("grid\n  o.\nrule wink: once\n  o. -> o;\n", 4),
    ("grid\n  o.\nlock\n  x.;x\nrule fill: once\n  . -> o\n", 4),
  )
  message = "a picture can't have a semicolon in it. Choose another character, or put a space before it to begin a comment"
  with_tool(() => expect_refused(source, line, message))
}

test "a comment needs a space before it only after a picture's row" with scenarios {
  source = """
    grid;the start
      oo. ; top;row
      ;..
      ...\t;bottom
    lock;one cell
      x.. ;this one
      ...
    repeat;forever
      rule fall: everywhere;all
        o -> . ;leaves ->
        .    o

    """
  with_tool(() => expect_prints("run a.txt --last", source, "o..\n.o.\n"))
}

fn expect_prints(command: Str, source: Str, printed: Str) {
  write_file("a.txt", source)
  expect run_command(command) == CommandResult { stdout: printed }
}

test "one pair with names has one letter, whatever they matched" with scenarios {
  source = """
    grid
      o*%#o
      .~..#
    let G = o * % &
    let T = . ~
    repeat
      rule sink: everywhere
        G -> T
        T    G
    """
  printed = """
    Frame 0: the start, with seed 1
    o*%#o
    .~..#

    Frame 1: sink
    .~.#o   AAA..
    o*%.#   AAA..
    A = sink (line 8), 3 patches

    Finished at frame 1.

    """
  with_tool(() => expect_prints("run a.txt", source, printed))
}

test "a name that's there three times matches three alike" with scenarios {
  source = """
    grid
      aaa#aba
      ñññ#...
    rule three alike: everywhere
      WWW -> .W.
    let W = not . #
    """
  printed = """
    Frame 0: the start, with seed 1
    aaa#aba
    ñññ#...

    Frame 1: three alike
    .a.#aba   AaA....
    .ñ.#...   AaA....
    A = three alike (line 5), 2 patches

    Finished at frame 1.

    """
  with_tool(() => expect_prints("run a.txt", source, printed))
}

test "names may hold the same character, and respect a lock" with scenarios {
  source = """
    grid
      #.
      o#
      ==
      oo
      o*
    let X Y = any
    let W = # = @
    lock W
    repeat
      rule copy: everywhere
        XY -> XX
    """
  printed = """
    Frame 0: the start, with seed 1
    #.
    o#
    ==
    oo
    o*

    Frame 1: copy
    ##   aA
    o#   ..
    ==   ..
    oo   ..
    oo   aA
    A = copy (line 12), 2 patches

    Finished at frame 1.

    """
  with_tool(() => expect_prints("run a.txt", source, printed))
}

test "eight names spin a ring of digits" with scenarios {
  source = """
    grid
      123.112
      8#4.9#2
      765.990
    let A B C D E F G H = 0 1 2 3 4 5 6 7 8 9
    repeat 3
      rule spin: everywhere
        ABC -> HAB
        H#D    G?C
        GFE    FED
    """
  printed = """
    678.999
    5#1.0#1
    432.221

    """
  with_tool(() => expect_prints("run a.txt --last", source, printed))
}

test "rules shows names as they're drawn, and counts those that trade places once" with scenarios {
  source = """
    grid
      o*.
    let G = o *
    let H = * o o
    let W = not o *
    rule swap: once, rotate
      GH -> HG
    rule trade: once, mirror
      GW -> WG
    rule copy: once, mirror
      GH -> GG
    """
  printed = """
    swap: once, 2 different pairs
      A (line 7)
        GH -> HG
      B (line 7, turned right)
        G -> H
        H    G

    trade: once, 2 different pairs
      A (line 9)
        GW -> WG
      B (line 9, mirrored)
        WG -> GW

    copy: once, 2 different pairs
      A (line 11)
        GH -> GG
      B (line 11, mirrored)
        HG -> GG

    """
  with_tool(() => expect_prints("rules a.txt", source, printed))
}

test "a name that has nothing to write is a mistake at its row" with scenarios {
  source = "grid\n  o.\n  ..\nlet G H = o *\nrule fall: once\n  H. -> .H\n\n  G -> .\n  .    H\n"
  message = "the name 'H' isn't in this pair's before picture, so it has no character to write. Put it there too, or draw a plain character here"
  with_tool(() => expect_refused(source, 9, message))
}

test "a name in the grid or in a list is a mistake at its let" with scenarios {
  with_tool(() => {
    expect_refused(
      "let T = . ~\nlet G = o *\ngrid\n  o.G\nrule slide: once\n  GT -> TG\n",
      2,
      "'G' is in the starting grid, so it can't be a name. Choose another name",
    )
    expect_refused(
      "grid\n  o.\nlet T = . ~\nlet M = G #\nlet G = o *\nrule slide: once\n  GT -> TG\n",
      4,
      "'G' is a name, so it can't be in a list. List its characters, or choose another name",
    )
  })
}

test "with wrap, what leaves one side comes back on the other" with scenarios {
  source = """
    grid
      ..o
    wrap
    repeat 2
      rule walk: once
        o. -> .o
    """
  printed = """
    Frame 0: the start, with seed 1
    ..o

    Frame 1: walk
    o..   A.A
    A = walk (line 6), 1 patch

    Frame 2: walk
    .o.   AA.
    A = walk (line 6), 1 patch

    Finished at frame 2.

    """
  with_tool(() => expect_prints("run a.txt", source, printed))
}

test "wrap holds for the rules above it, in every way that they face" with scenarios {
  source = """
    grid
      o#.#.
      #####
      #o.##
      #####
      ##o##
    rule grow: everywhere, rotate
      o. -> ?o
    wrap ; for the lines above too
    """
  printed = """
    Frame 0: the start, with seed 1
    o#.#.
    #####
    #o.##
    #####
    ##o##

    Frame 1: grow
    o#o#o   c.B.C
    #####   .....
    #oo##   .aA..
    #####   .....
    ##o##   ..b..
    A = grow (line 8), 1 patch
    B = grow (line 8, turned right), 1 patch
    C = grow (line 8, turned halfway), 1 patch

    Finished at frame 1.

    """
  with_tool(() => expect_prints("run a.txt", source, printed))
}

test "names spin round the four corners" with scenarios {
  source = """
    wrap
    grid
      4..3
      ....
      2..1
    let A B C D = 1 2 3 4
    rule spin: once
      AB -> CA
      CD    DB
    """
  printed = """
    Frame 0: the start, with seed 1
    4..3
    ....
    2..1

    Frame 1: spin
    2..4   A..A
    ....   ....
    1..3   A..A
    A = spin (line 8), 1 patch

    Finished at frame 1.

    """
  with_tool(() => expect_prints("run a.txt", source, printed))
}

test "a wildcard's cell may lie over an edge" with scenarios {
  source = """
    grid
      o........
    wrap
    repeat 3
      rule one neighbor: everywhere, mirror
        o?. -> ?o?

        o?o -> ?.?

        .?. -> ?.?
    """
  with_tool(() => expect_prints("run a.txt --last", source, ".o.o..o.o\n"))
}

test "a patch drifts from one corner to the opposite one" with scenarios {
  source = """
    grid
      ....
      .o..
      ....
      ...o
    wrap
    rule drift: everywhere
      o? -> .?
      ?.    ?o
    """
  with_tool(() => expect_prints("run a.txt --last", source, "o...\n....\n..o.\n....\n"))
}

test "with wrap, one cell doesn't count as three in a line" with scenarios {
  source = """
    grid
      o.oo.ooo.
    wrap
    rule three in a line: everywhere, rotate
      ooo -> ***
    """
  printed = """
    Frame 0: the start, with seed 1
    o.oo.ooo.

    Frame 1: three in a line
    o.oo.***.   .....AAA.
    A = three in a line (line 5), 1 patch

    Finished at frame 1.

    """
  with_tool(() => {
    expect_prints("run a.txt", source, printed)
    expect run_command("rules a.txt").stdout.contains("B (line 5, turned right)")
  })
}

test "a wildcard can make one facing too wide, and the others keep their letters" with scenarios {
  source = """
    grid
      o.
      ..
      #o
    wrap
    rule touch: everywhere, rotate
      #o? -> ?x?
    """
  printed = """
    Frame 0: the start, with seed 1
    o.
    ..
    #o

    Frame 1: touch
    x.   B.
    ..   ..
    #o   b.
    B = touch (line 7, turned right), 1 patch

    Finished at frame 1.

    """
  with_tool(() => expect_prints("run a.txt", source, printed))
}

test "a picture's row can spell wrap" with scenarios {
  source = """
    grid
      wrap
      apwr
    rule spell: everywhere
      wrap -> warp
    """
  with_tool(() => expect_prints("run a.txt --last", source, "warp\napwr\n"))
}

test "a wrap with more words, or a second one, is a mistake at its line" with scenarios {
  with_tool(() => {
    expect_refused(
      "grid\n  ..o\nwrap sideways\nrule walk: once\n  o. -> .o\n",
      3,
      "'wrap' goes on a line of its own. Take out the words after it",
    )
    expect_refused(
      "wrap\ngrid\n  ..o\nrule walk: once\n  o. -> .o\nwrap\n",
      6,
      "one 'wrap' holds for the whole program, and this is the second. Take it out",
    )
  })
}

test "a wrap in a rule, with the pair under it, is a mistake at its own line" with scenarios {
  message = "'wrap' can't be inside a rule. Move it to the left edge. If it's a picture's row, draw the other picture beside it"
  with_tool(
    () => expect_refused("grid\n  ..o\nrule walk: once\n  wrap\n    o. -> .o\n", 4, message)
  )
}

test "rules prints nothing new for wrap" with scenarios {
  with_tool(() => expect_prints("rules a.txt", "{drop}\nwrap", run_command("rules drop").stdout))
}

test "a switched-off heading that would hand on its pictures is a mistake" with scenarios {
  (source, line) = each(
    ("grid\n  o..\nrule walk: once\n  o. -> .o\n\n;rule rub out: once\n  o -> .\n", 6),
    ("grid\n  o..\n\n;; lock\n  ..x\nrule walk: once\n  o. -> .o\n", 4),
  )
  message = "this heading is switched off, but line {line + 1} isn't, and would join the pictures above. Comment out its pictures too, or remove the heading"
  with_tool(() => expect_refused(source, line, message))
}

test "a heading can be switched off with its pictures, or above a rule's first row" with scenarios {
  source = """
    grid

      o.x.
    ;  oooo
      ..o.

    ;lock
    ;  x...
    ;  ....

    rule walk: everywhere
    ;rule walk: once
      o. -> .o

    ; rule of thumb: an x walks too
      x. -> .x

    ;rule rub out: once
    ;  o -> .

    rule shine: once
      x -> *
    """
  with_tool(() => expect_prints("run a.txt --last", source, ".o.*\n...o\n"))
}

test "a blank line between the rows of a grid or a lock is a mistake" with scenarios {
  (source, line) = each(
    ("grid\n  o\n   \n  .\nrule fall: once\n  o -> .\n  .    o\n", 3),
    ("grid\n  o.\n  ..\nlock\n  ..\n\n\n  .x\nrule walk: once\n  o. -> .o\n", 6),
  )
  message = "this line is blank, but it's between the rows of a picture. Remove it, or draw empty cells as '.'"
  with_tool(() => expect_refused(source, line, message))
}

test "a reader that goes away ends the tool with 141" with scenarios {
  with_tool(() => {
    process = start_command("run drop")
    process.close_output()
    expect process.wait_for_exit(1m) == 141
  })
}

test "an example can be saved and run" with scenarios {
  with_tool(() => {
    expect run_command("example").stdout == "maze\nsand\npath\nfrogs\ntriangle\nlayers\n"
    write_file("mine", run_command("example frogs").stdout)
    expect run_command("run mine --last").stdout == "<<<<.>>>>\n"
    expect run_command("example llama").exit_code == 2
  })
}

test "rules shows each different rotation once" with scenarios {
  with_tool(() => {
    write_file("bridge", "grid\n a\nrepeat\n rule bridge: once, rotate, mirror\n  a.a -> ?=?")
    expect run_command("rules bridge").stdout == """
      bridge: once, 2 different pairs
        A (line 5)
          a.a -> ?=?
        B (line 5, turned right)
          a -> ?
          .    =
          a    ?

      """
  })
}

test "rules labels each of the eight facings as it's drawn" with scenarios {
  with_tool(() => {
    write_file("flag", "grid\n a\nrule flag: everywhere, rotate, mirror\n 12 -> a?\n 34    ??")
    expect run_command("rules flag").stdout == """
      flag: everywhere, 8 different pairs
        A (line 4)
          12 -> a?
          34    ??
        B (line 4, turned right)
          31 -> ?a
          42    ??
        C (line 4, turned halfway)
          43 -> ??
          21    ?a
        D (line 4, turned left)
          24 -> ??
          13    a?
        E (line 4, mirrored)
          21 -> ?a
          43    ??
        F (line 4, mirrored, turned right)
          42 -> ??
          31    ?a
        G (line 4, mirrored, turned halfway)
          34 -> ??
          12    a?
        H (line 4, mirrored, turned left)
          13 -> a?
          24    ??

      """
  })
}

test "rules lists every rule in the order that they're written" with scenarios {
  with_tool(() => {
    write_file("path", run_command("example path").stdout)
    expect run_command("rules path").stdout.lines().filter(line => line.has(':')) == [
      "next door: once, 4 different pairs",
      "spread: everywhere, 16 different pairs",
      "set out: once, 12 different pairs",
      "arrive: once, 4 different pairs",
      "walk: once, 12 different pairs",
      "tidy up: everywhere, 4 different pairs",
    ]

    write_file("one", "grid\n a\nrule only : once\n a -> b")
    expect run_command("rules one").stdout.starts_with("only: once, 1 pair\n")
    write_file("bare", "grid\n a")
    expect run_command("rules bare").stdout == "This program has no rules yet.\n"
  })
}

fn screen_text(process: HostProcess) -> Text {
  var pane = tui.Pane.new(80, 24, 0)
  _ = pane.push(process.terminal_output().bytes)
  pane.frame(0).text()
}

test "step needs a terminal, and answers its keys" with scenarios {
  with_tool(() => {
    refused = run_command("step drop")
    expect refused.exit_code == 2 and refused.stderr.contains("'pictures run' prints the frames")

    process = start_command("step drop", has_terminal: true)
    process.type_text("\r")
    expect becomes_true(1s, () => screen_text(process).contains("A = fall (line 7)"))
    process.type_text("q")
    expect process.wait_for_exit(1s) == 0
  })
}

test "step says that it has no keyboard when its input is a pipe" with scenarios {
  with_tool(() => {
    process = start_command("step drop", piped_input: "\n".bytes, has_terminal: true)
    expect process.wait_for_exit(1s) == 2
    expect process.terminal_output()
      == "pictures: can't step here: there's no terminal to read keys from or to draw on. 'pictures run' prints the frames\r\n"
  })
}

test "a signal ends step as it does any other command" with scenarios {
  with_tool(() => {
    process = start_command("step endless", has_terminal: true)
    expect becomes_true(1s, () => screen_text(process).starts_with("Frame 0"))
    process.signal(:term)
    expect process.wait_for_exit(5s) == 143
  })
}

// Types the keys, and waits for the screen to begin with this frame.
fn expect_frame(process: HostProcess, keys: Str, frame: Str) {
  process.type_text(keys)
  expect becomes_true(1s, () => screen_text(process).starts_with("{frame}\n"))
}

fn printed_frames(options: Str) -> List<Text> {
  printed = run_command("run endless --frames 5 {options}").stdout
  printed.split_text("\n\n").map(frame => "{frame}")
}

test "step shows the frames that run prints, forward, backward and after b or n" with scenarios {
  (options, seed) = each(("", 1), ("--seed 7", 7), ("--seed -3", -3))
  with_tool(() => {
    frames = printed_frames(options)
    process = start_command("step endless {options}", has_terminal: true)
    expect_frame(process, "", "Frame 0: the start, with seed {seed}")
    for number in 1..=5 { expect_frame(process, "\r", frames[number]) }
    for number in reverse 2..5 { expect_frame(process, "\u{1b}[D", frames[number]) }

    for (key, expected) in [("b", frames), ("n", printed_frames("--seed {seed + 1}"))] {
      expect_frame(process, key, expected[0])
      for number in 1..=5 { expect_frame(process, "\r", expected[number]) }
    }

    process.type_text("q")
    expect process.wait_for_exit(1s) == 0
  })
}

test "--last prints the grid that the same seed's frames end with" with scenarios {
  with_tool(() => {
    row = printed_frames("--seed 7")[5].lines()[1].cut(' ').0 + "\n"
    expect run_command("run endless --frames 5 --seed 7 --last").stdout == row
    expect run_command("run endless --frames 5 --last").stdout != row
  })
}

// The indented lines that come after these words, without their indentation.
fn shown_after(page: Str, words: Str) -> Text {
  rest = page.cut_text("{words}\n\n").1 else panic("the page has these words")
  lines = rest.lines()
  end = lines.find_where(line => not (line.is_empty() or line.starts_with("    "))) else lines.size
  expect end > 0
  lines[..end].map(line => line.trim_prefix("    ")).join("\n").trim_end() + "\n"
}

test "each of the guide's programs prints what the guide shows" with scenarios {
  (before_program, before_output, is_last_grid) = each(
    ("as rain.txt:", "a new frame:", false),
    ("air and water:", "ends like this:", true),
    ("back on the other:", "comes in on the left:", false),
  )
  with_tool(() => {
    page = run_command("guide").stdout
    (source, shown) = (shown_after(page, before_program), shown_after(page, before_output))
    if is_last_grid {
      expect_prints("run a.txt --last", source, shown)
    } else {
      write_file("a.txt", source)
      expect run_command("run a.txt").stdout.contains("\n\n{shown}\n")
    }
  })
}
