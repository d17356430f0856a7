// Whole programs whose edges join, and mistakes in saying so.
import server/scenarios { run_command }
import ../main { expect_prints, expect_refused, with_tool }

test "with wrap, what leaves one side comes back on the other" with scenarios {
  source = """
    grid
      ..o
    wrap
    repeat 2
      rule walk: once
        o. -> .o
    """
  printed = """
    Frame 0: the start, with seed 1
    ..o

    Frame 1: walk
    o..   A.A
    A = walk (line 6), 1 patch

    Frame 2: walk
    .o.   AA.
    A = walk (line 6), 1 patch

    Finished at frame 2.

    """
  with_tool(() => expect_prints("run a.txt", source, printed))
}

test "wrap holds for the rules above it, in every way that they face" with scenarios {
  source = """
    grid
      o#.#.
      #####
      #o.##
      #####
      ##o##
    rule grow: everywhere, rotate
      o. -> ?o
    wrap ; for the lines above too
    """
  printed = """
    Frame 0: the start, with seed 1
    o#.#.
    #####
    #o.##
    #####
    ##o##

    Frame 1: grow
    o#o#o   c.B.C
    #####   .....
    #oo##   .aA..
    #####   .....
    ##o##   ..b..
    A = grow (line 8), 1 patch
    B = grow (line 8, turned right), 1 patch
    C = grow (line 8, turned halfway), 1 patch

    Finished at frame 1.

    """
  with_tool(() => expect_prints("run a.txt", source, printed))
}

test "names spin round the four corners" with scenarios {
  source = """
    wrap
    grid
      4..3
      ....
      2..1
    let A B C D = 1 2 3 4
    rule spin: once
      AB -> CA
      CD    DB
    """
  printed = """
    Frame 0: the start, with seed 1
    4..3
    ....
    2..1

    Frame 1: spin
    2..4   A..A
    ....   ....
    1..3   A..A
    A = spin (line 8), 1 patch

    Finished at frame 1.

    """
  with_tool(() => expect_prints("run a.txt", source, printed))
}

test "a wildcard's cell may lie over an edge" with scenarios {
  source = """
    grid
      o........
    wrap
    repeat 3
      rule one neighbor: everywhere, mirror
        o?. -> ?o?

        o?o -> ?.?

        .?. -> ?.?
    """
  with_tool(() => expect_prints("run a.txt --last", source, ".o.o..o.o\n"))
}

test "a patch drifts from one corner to the opposite one" with scenarios {
  source = """
    grid
      ....
      .o..
      ....
      ...o
    wrap
    rule drift: everywhere
      o? -> .?
      ?.    ?o
    """
  with_tool(() => expect_prints("run a.txt --last", source, "o...\n....\n..o.\n....\n"))
}

test "with wrap, one cell doesn't count as three in a line" with scenarios {
  source = """
    grid
      o.oo.ooo.
    wrap
    rule three in a line: everywhere, rotate
      ooo -> ***
    """
  printed = """
    Frame 0: the start, with seed 1
    o.oo.ooo.

    Frame 1: three in a line
    o.oo.***.   .....AAA.
    A = three in a line (line 5), 1 patch

    Finished at frame 1.

    """
  with_tool(() => {
    expect_prints("run a.txt", source, printed)
    expect run_command("rules a.txt").stdout.contains("B (line 5, turned right)")
  })
}

test "a wildcard can make one facing too wide, and the others keep their letters" with scenarios {
  source = """
    grid
      o.
      ..
      #o
    wrap
    rule touch: everywhere, rotate
      #o? -> ?x?
    """
  printed = """
    Frame 0: the start, with seed 1
    o.
    ..
    #o

    Frame 1: touch
    x.   B.
    ..   ..
    #o   b.
    B = touch (line 7, turned right), 1 patch

    Finished at frame 1.

    """
  with_tool(() => expect_prints("run a.txt", source, printed))
}

test "a picture's row can spell wrap" with scenarios {
  source = """
    grid
      wrap
      apwr
    rule spell: everywhere
      wrap -> warp
    """
  with_tool(() => expect_prints("run a.txt --last", source, "warp\napwr\n"))
}

test "a wrap with more words, or a second one, is a mistake at its line" with scenarios {
  with_tool(() => {
    expect_refused(
      "grid\n  ..o\nwrap sideways\nrule walk: once\n  o. -> .o\n",
      3,
      "'wrap' goes on a line of its own. Take out the words after it",
    )
    expect_refused(
      "wrap\ngrid\n  ..o\nrule walk: once\n  o. -> .o\nwrap\n",
      6,
      "one 'wrap' holds for the whole program, and this is the second. Take it out",
    )
  })
}

test "a wrap in a rule, with the pair under it, is a mistake at its own line" with scenarios {
  message = "'wrap' can't be inside a rule. Move it to the left edge. If it's a picture's row, draw the other picture beside it"
  with_tool(
    () => expect_refused("grid\n  ..o\nrule walk: once\n  wrap\n    o. -> .o\n", 4, message)
  )
}

test "a wrap between a rule and its pictures is a mistake at its own line" with scenarios {
  source = "grid\n  o.\nrepeat\n  rule walk: once\n wrap\n    o. -> .o\n"
  message = "'wrap' can't come between a rule and its pictures. Move it to the left edge, at the top of the program"
  with_tool(() => expect_refused(source, 5, message))
}
