// Mistakes in how pictures are drawn, and the programs that only look like such mistakes.
import server/scenarios
import ../main { expect_prints, expect_refused, with_tool }

test "an arrow with one picture is told which side is missing" with scenarios {
  (source, line, side) = each(
    ("grid\n  a.\n  b.\nrule slide: once\n  a. -> .a\n  b. ->\n", 6, "after"),
    ("grid\n  o.\nrule rub out: once\n  o -> \n", 4, "after"),
    ("grid\n  o.\nrule appear: once\n  -> o\n", 4, "before"),
    ("grid\n  o\n  .\nrule fall: once\n  o    .\n    -> o\n", 6, "before"),
  )
  with_tool(
    () => expect_refused(
      source,
      line,
      "this row of the {side} picture is missing. Draw an empty cell as '.', and not as a space",
    )
  )
}

test "a picture can look like an arrow" with scenarios {
  source = "grid\n  ->.\nrule fly: once\n  ->. -> .->\nrule turn back: once\n  -> -> <-\n"
  with_tool(() => expect_prints("run a.txt --last", source, ".<-\n"))
}

test "a semicolon in a picture is a mistake" with scenarios {
  (source, line) = each(
    ("grid\n  o;.\n  .;.\nrule fall: once\n  o -> .\n  .    o\n", 2),
    ("grid\n  o.\nrule wink: once\n  o. -> o;\n", 4),
    ("grid\n  o.\nlock\n  x.;x\nrule fill: once\n  . -> o\n", 4),
  )
  message = "a picture can't have a semicolon in it. Choose another character, or put a space before it to begin a comment"
  with_tool(() => expect_refused(source, line, message))
}

test "a comment needs a space before it only after a picture's row" with scenarios {
  source = """
    grid;the start
      oo. ; top;row
      ;..
      ...\t;bottom
    lock;one cell
      x.. ;this one
      ...
    repeat;forever
      rule fall: everywhere;all
        o -> . ;leaves ->
        .    o

    """
  with_tool(() => expect_prints("run a.txt --last", source, "o..\n.o.\n"))
}

test "a switched-off heading that would hand on its pictures is a mistake" with scenarios {
  (source, line) = each(
    ("grid\n  o..\nrule walk: once\n  o. -> .o\n\n;rule rub out: once\n  o -> .\n", 6),
    ("grid\n  o..\n\n;; lock\n  ..x\nrule walk: once\n  o. -> .o\n", 4),
    ("grid\n  o..\n\n  ..\n;lock ; the walls\n    x..\n", 5),
  )
  message = "this heading is switched off, but line {line + 1} isn't, and would join the pictures above. Comment out its pictures too, or remove the heading"
  with_tool(() => expect_refused(source, line, message))
}

test "a heading can be switched off with its pictures, or above a rule's first row" with scenarios {
  source = """
    grid

      o.x.
    ;  oooo
      ..o.

    ;lock
    ;  x...
    ;  ....

    rule walk: everywhere
    ;rule walk: once
      o. -> .o

    ; rule of thumb: an x walks too
      x. -> .x

    ;rule rub out: once
    ;  o -> .

    rule shine: once
      x -> *
    """
  with_tool(() => expect_prints("run a.txt --last", source, ".o.*\n...o\n"))
}

test "a blank line between the rows of a grid or a lock is a mistake" with scenarios {
  (source, line) = each(
    ("grid\n  o\n   \n  .\nrule fall: once\n  o -> .\n  .    o\n", 3),
    ("grid\n  o.\n  ..\nlock\n  ..\n\n\n  .x\nrule walk: once\n  o. -> .o\n", 6),
  )
  message = "this line is blank, but it's between the rows of a picture. Remove it, or draw empty cells as '.'"
  with_tool(() => expect_refused(source, line, message))
}
