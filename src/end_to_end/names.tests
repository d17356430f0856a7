// Whole programs that have `let` lines.
import server/scenarios
import ../main { expect_prints, expect_refused, with_tool }

test "one pair with names has one letter, whatever they matched" with scenarios {
  source = """
    grid
      o*%#o
      .~..#
    let G = o * % &
    let T = . ~
    repeat
      rule sink: everywhere
        G -> T
        T    G
    """
  printed = """
    Frame 0: the start, with seed 1
    o*%#o
    .~..#

    Frame 1: sink
    .~.#o   AAA..
    o*%.#   AAA..
    A = sink (line 8), 3 patches

    Finished at frame 1.

    """
  with_tool(() => expect_prints("run a.txt", source, printed))
}

test "a name that's there three times matches three alike" with scenarios {
  source = """
    grid
      aaa#aba
      ñññ#...
    rule three alike: everywhere
      WWW -> .W.
    let W = not . #
    """
  printed = """
    Frame 0: the start, with seed 1
    aaa#aba
    ñññ#...

    Frame 1: three alike
    .a.#aba   AaA....
    .ñ.#...   AaA....
    A = three alike (line 5), 2 patches

    Finished at frame 1.

    """
  with_tool(() => expect_prints("run a.txt", source, printed))
}

test "names may hold the same character, and respect a lock" with scenarios {
  source = """
    grid
      #.
      o#
      ==
      oo
      o*
    let X Y = any
    let W = # = @
    lock W
    repeat
      rule copy: everywhere
        XY -> XX
    """
  printed = """
    Frame 0: the start, with seed 1
    #.
    o#
    ==
    oo
    o*

    Frame 1: copy
    ##   aA
    o#   ..
    ==   ..
    oo   ..
    oo   aA
    A = copy (line 12), 2 patches

    Finished at frame 1.

    """
  with_tool(() => expect_prints("run a.txt", source, printed))
}

test "eight names spin a ring of digits" with scenarios {
  source = """
    grid
      123.112
      8#4.9#2
      765.990
    let A B C D E F G H = 0 1 2 3 4 5 6 7 8 9
    repeat 3
      rule spin: everywhere
        ABC -> HAB
        H#D    G?C
        GFE    FED
    """
  printed = """
    678.999
    5#1.0#1
    432.221

    """
  with_tool(() => expect_prints("run a.txt --last", source, printed))
}

test "a name that has nothing to write is a mistake at its row" with scenarios {
  source = "grid\n  o.\n  ..\nlet G H = o *\nrule fall: once\n  H. -> .H\n\n  G -> .\n  .    H\n"
  message = "the name 'H' isn't in this pair's before picture, so it has no character to write. Put it there too, or draw a plain character here"
  with_tool(() => expect_refused(source, 9, message))
}

test "a name in the grid or in a list is a mistake at its let" with scenarios {
  with_tool(() => {
    expect_refused(
      "let T = . ~\nlet G = o *\ngrid\n  o.G\nrule slide: once\n  GT -> TG\n",
      2,
      "'G' is in the starting grid, so it can't be a name. Choose another name",
    )
    expect_refused(
      "grid\n  o.\nlet T = . ~\nlet M = G #\nlet G = o *\nrule slide: once\n  GT -> TG\n",
      4,
      "'G' is a name, so it can't be in a list. List its characters, or choose another name",
    )
  })
}

test "a mistake in a let is reported ahead of one in the grid above it" with scenarios {
  message = "write the names and then '=', with spaces between, as in 'let G = o * %', 'let W = not . ~' or 'let X Y = any'"
  with_tool(() => expect_refused("grid\n  o..\n  ..\nlet G o *\n", 4, message))
}
