; Finds a shortest way from S to E.

grid
  S....#..........#.........
  .###.#.########.#.#######.
  ...#...#......#...#.....#.
  ##.#####.####.#####.###.#.
  ...#.....#..#.......#E#...
  .###.#####..#########.###.
  .....#....................

lock # S E

color green #
color cyan 1 2 3
color red S E * a b c

; A wave spreads from S. It counts its steps 1, 2, 3, 1, 2, 3...
repeat
  rule spread: everywhere, rotate
    S. -> ?1

    1. -> ?2

    2. -> ?3

    3. -> ?1

; A walker leaves by E's one door. It's a, b or c when it stands on 1, 2 or 3.
rule set out: once, rotate
  E1 -> ?a

  E2 -> ?b

  E3 -> ?c

; Counting backward leads to S.
repeat
  first
    rule arrive: once, rotate
      aS -> *?

    rule walk: once, rotate
      a3 -> *c

      c2 -> *b

      b1 -> *a

rule tidy up: everywhere
  1 -> .

  2 -> .

  3 -> .
