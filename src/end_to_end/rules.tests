// What `pictures rules` prints.
import server/scenarios { run_command, write_file }
import ../main { drop, expect_prints, with_tool }

test "rules shows each different rotation once" with scenarios {
  with_tool(() => {
    write_file("bridge", "grid\n a\nrepeat\n rule bridge: once, rotate, mirror\n  a.a -> ?=?")
    expect run_command("rules bridge").stdout == """
      bridge: once, 2 different pairs
        A (line 5)
          a.a -> ?=?
        B (line 5, turned right)
          a -> ?
          .    =
          a    ?

      """
  })
}

test "rules labels each of the eight facings as it's drawn" with scenarios {
  with_tool(() => {
    write_file("flag", "grid\n a\nrule flag: everywhere, rotate, mirror\n 12 -> a?\n 34    ??")
    expect run_command("rules flag").stdout == """
      flag: everywhere, 8 different pairs
        A (line 4)
          12 -> a?
          34    ??
        B (line 4, turned right)
          31 -> ?a
          42    ??
        C (line 4, turned halfway)
          43 -> ??
          21    ?a
        D (line 4, turned left)
          24 -> ??
          13    a?
        E (line 4, mirrored)
          21 -> ?a
          43    ??
        F (line 4, mirrored, turned right)
          42 -> ??
          31    ?a
        G (line 4, mirrored, turned halfway)
          34 -> ??
          12    a?
        H (line 4, mirrored, turned left)
          13 -> a?
          24    ??

      """
  })
}

test "rules lists every rule in the order that they're written" with scenarios {
  with_tool(() => {
    write_file("path", run_command("example path").stdout)
    expect run_command("rules path").stdout.lines().filter(line => line.has(':')) == [
      "next door: once, 4 different pairs",
      "spread: everywhere, 16 different pairs",
      "set out: once, 12 different pairs",
      "arrive: once, 4 different pairs",
      "walk: once, 12 different pairs",
      "tidy up: everywhere, 4 different pairs",
    ]

    write_file("one", "grid\n a\nrule only : once\n a -> b")
    expect run_command("rules one").stdout.starts_with("only: once, 1 pair\n")
    write_file("bare", "grid\n a")
    expect run_command("rules bare").stdout == "This program has no rules yet.\n"
  })
}

test "rules shows names as they're drawn, and counts those that trade places once" with scenarios {
  source = """
    grid
      o*.
    let G = o *
    let H = * o o
    let W = not o *
    rule swap: once, rotate
      GH -> HG
    rule trade: once, mirror
      GW -> WG
    rule copy: once, mirror
      GH -> GG
    """
  printed = """
    swap: once, 2 different pairs
      A (line 7)
        GH -> HG
      B (line 7, turned right)
        G -> H
        H    G

    trade: once, 2 different pairs
      A (line 9)
        GW -> WG
      B (line 9, mirrored)
        WG -> GW

    copy: once, 2 different pairs
      A (line 11)
        GH -> GG
      B (line 11, mirrored)
        HG -> GG

    """
  with_tool(() => expect_prints("rules a.txt", source, printed))
}

test "rules prints nothing new for wrap" with scenarios {
  with_tool(() => expect_prints("rules a.txt", "{drop}\nwrap", run_command("rules drop").stdout))
}
