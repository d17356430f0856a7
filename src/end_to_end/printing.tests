// What `pictures run` prints, and how its options change that.
import server/scenarios { CommandResult, run_command, write_file }
import ../main { printed_frames, with_tool }

test "run prints each frame with its marks" with scenarios {
  with_tool(() => {
    expect run_command("run drop") == CommandResult {
      stdout: """
        Frame 0: the start, with seed 1
        o.o
        ..#
        ...

        Frame 1: fall
        ..o   A..
        o.#   A..
        ...   ...
        A = fall (line 7), 1 patch

        Frame 2: fall
        ..o   ...
        ..#   A..
        o..   A..
        A = fall (line 7), 1 patch

        Finished at frame 2.

        """,
    }
  })
}

test "no frame changes a cell that's marked to be left alone" with scenarios {
  with_tool(() => {
    write_file("flood", "grid\n #.E..S\nlock # E\nlock\n ....x.\nrepeat\n rule r: once\n  ? -> ~")
    expect run_command("run flood --last").stdout == "#~E~.~\n"
    expect run_command("run flood").stdout.ends_with("Finished at frame 3.\n")
  })
}

test "a wide grid has its marks under it" with scenarios {
  with_tool(() => {
    dots = ".".repeat(38)
    write_file("wide", "grid\n a{dots}\nrule r: once\n a -> b")
    expect run_command("run wide").stdout.contains("b{dots}\nChanges:\nA{dots}\n")

    fewer = dots[1..]
    write_file("narrower", "grid\n a{fewer}\nrule r: once\n a -> b")
    expect run_command("run narrower").stdout.contains("b{fewer}   A{fewer}\n")
  })
}

test "--frames stops early, and --last prints one grid" with scenarios {
  with_tool(() => {
    expect run_command("run drop --last") == CommandResult { stdout: "..o\n..#\no..\n" }
    expect run_command("run drop --last --frames 0").stdout == "o.o\n..#\n...\n"
    expect run_command("run drop --frames 2").stdout.ends_with("Finished at frame 2.\n")
    expect run_command("run endless --frames 5").stdout
      .ends_with("Stopped at frame 5, with more to come.\n")
  })
}

test "--last prints the grid that the same seed's frames end with" with scenarios {
  with_tool(() => {
    row = printed_frames("--seed 7")[5].lines()[1].cut(' ').0 + "\n"
    expect run_command("run endless --frames 5 --seed 7 --last").stdout == row
    expect run_command("run endless --frames 5 --last").stdout != row
  })
}

test "the seed decides the frames" with scenarios {
  with_tool(() => {
    first = run_command("run endless --frames 20 --seed 7")
    expect run_command("run endless --frames 20 --seed 7") == first
    expect run_command("run endless --frames 20 --seed 8").stdout.lines()[1..]
      != first.stdout.lines()[1..]
  })
}

test "negative and large seeds have their own luck" with scenarios {
  with_tool(() => {
    seeds = [0, 1, -1, (1 << 32) + 1, Int.max_value(), Int.min_value()]
    expect Set.of(seeds.map(seed => printed_frames("--seed {seed}")[1..].join(""))).size
      == seeds.size
  })
}
