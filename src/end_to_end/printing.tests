// What `pictures run` prints, and how its options change that.
import server/scenarios { CommandResult, run_command, write_file }
import ../main { expect_prints, printed_frames, with_tool }

test "run prints each frame with its marks" with scenarios {
  with_tool(() => {
    expect run_command("run drop") == CommandResult {
      stdout: """
        Frame 0: the start, with seed 1
        o.o
        ..#
        ...

        Frame 1: fall
        ..o   A..
        o.#   A..
        ...   ...
        A = fall (line 7), 1 patch

        Frame 2: fall
        ..o   ...
        ..#   A..
        o..   A..
        A = fall (line 7), 1 patch

        Finished at frame 2.

        """,
    }
  })
}

test "each frame is named for the rule that made it" with scenarios {
  source = """
    grid
      o.
    repeat
      first
        rule walk: once
          o. -> .o
        rule rest: once
          o -> z
    """
  printed = """
    Frame 0: the start, with seed 1
    o.

    Frame 1: walk
    .o   AA
    A = walk (line 6), 1 patch

    Frame 2: rest
    .z   .A
    A = rest (line 8), 1 patch

    Finished at frame 2.

    """
  with_tool(() => expect_prints("run a.txt", source, printed))
}

test "facings after Z are marked with a star and a plus" with scenarios {
  source = """
    grid
      .g#g.
    rule grow: everywhere, rotate
      a. -> ?a

      b. -> ?b

      c. -> ?c

      d. -> ?d

      e. -> ?e

      f. -> ?f

      g. -> ?g
    """
  printed = """
    Frame 0: the start, with seed 1
    .g#g.

    Frame 1: grow
    gg#gg   *+.yY
    Y = grow (line 16), 1 patch
    * = grow (line 16, turned halfway), 1 patch

    Finished at frame 1.

    """
  with_tool(() => expect_prints("run a.txt", source, printed))
}

test "no frame changes a cell that's marked to be left alone" with scenarios {
  with_tool(() => {
    write_file("flood", "grid\n #.E..S\nlock # E\nlock\n ....x.\nrepeat\n rule r: once\n  ? -> ~")
    expect run_command("run flood --last").stdout == "#~E~.~\n"
    expect run_command("run flood").stdout.ends_with("Finished at frame 3.\n")
  })
}

test "a wide grid has its marks under it" with scenarios {
  with_tool(() => {
    dots = ".".repeat(38)
    write_file("wide", "grid\n a{dots}\nrule r: once\n a -> b")
    expect run_command("run wide").stdout.contains("b{dots}\nChanges:\nA{dots}\n")

    fewer = dots[1..]
    write_file("narrower", "grid\n a{fewer}\nrule r: once\n a -> b")
    expect run_command("run narrower").stdout.contains("b{fewer}   A{fewer}\n")
  })
}

test "run prints no colors, and a wide grid's legend comes after its marks" with scenarios {
  source = """
    grid
      o......................................
    color red o
    rule grow: once
      o. -> ?o
    """
  printed = """
    Frame 0: the start, with seed 1
    o......................................

    Frame 1: grow
    oo.....................................
    Changes:
    aA.....................................
    A = grow (line 5), 1 patch

    Finished at frame 1.

    """
  with_tool(() => expect_prints("run a.txt", source, printed))
}

test "--frames stops early, and --last prints one grid" with scenarios {
  with_tool(() => {
    expect run_command("run drop --last") == CommandResult { stdout: "..o\n..#\no..\n" }
    expect run_command("run drop --last --frames 0").stdout == "o.o\n..#\n...\n"
    expect run_command("run drop --frames 2").stdout.ends_with("Finished at frame 2.\n")
    expect run_command("run endless --frames 5").stdout
      .ends_with("Stopped at frame 5, with more to come.\n")
  })
}

test "a run says which seed it has, and where it was stopped" with scenarios {
  source = """
    grid
      a#
    repeat
      random
        rule on: once
          a -> b
        rule off: once
          b -> a
    """
  printed = """
    Frame 0: the start, with seed 7
    a#

    Frame 1: on
    b#   A.
    A = on (line 6), 1 patch

    Frame 2: off
    a#   A.
    A = off (line 8), 1 patch

    Stopped at frame 2, with more to come.

    """
  with_tool(() => expect_prints("run a.txt --frames 2 --seed 7", source, printed))
}

test "--last prints the grid that the same seed's frames end with" with scenarios {
  with_tool(() => {
    row = printed_frames("--seed 7")[5].lines()[1].cut(' ').0 + "\n"
    expect run_command("run endless --frames 5 --seed 7 --last").stdout == row
    expect run_command("run endless --frames 5 --last").stdout != row
  })
}

test "the seed decides the frames" with scenarios {
  with_tool(() => {
    first = run_command("run endless --frames 20 --seed 7")
    expect run_command("run endless --frames 20 --seed 7") == first
    expect run_command("run endless --frames 20 --seed 8").stdout.lines()[1..]
      != first.stdout.lines()[1..]
  })
}

test "negative and large seeds have their own luck" with scenarios {
  with_tool(() => {
    seeds = [0, 1, -1, (1 << 32) + 1, Int.max_value(), Int.min_value()]
    expect Set.of(seeds.map(seed => printed_frames("--seed {seed}")[1..].join(""))).size
      == seeds.size
  })
}
