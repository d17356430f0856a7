; Finds a shortest way from S to E.

grid
  S....#..........#.........
  .###.#.########.#.#######.
  ...#...#......#...#.....#.
  ##.#####.####.#####.###.#.
  ...#.....#..#.......#E#...
  .###.#####..#########.###.
  .....#....................

color green #
color cyan 1 2 3
color red S E e * a b c

; E becomes e when it's found, so that it's only found once.
; If it's next to S, there's nothing to draw.
rule next door: once, rotate
  SE -> ?e

repeat
  ; A wave spreads from S, one step in each round. It counts 1, 2, 3, 1, 2, 3...
  rule spread: everywhere, rotate
    S. -> ?1

    1. -> ?2

    2. -> ?3

    3. -> ?1

  ; The wave first touches E at the end of a shortest way, so a walker sets out
  ; from there. It's a, b or c when it stands on 1, 2 or 3.
  rule set out: once, rotate
    E1 -> ea

    E2 -> eb

    E3 -> ec

  ; The wave waits while the walker counts backward, which leads to S.
  repeat
    first
      rule arrive: once, rotate
        aS -> *?

      rule walk: once, rotate
        a3 -> *c

        c2 -> *b

        b1 -> *a

rule tidy up: everywhere
  1 -> .

  2 -> .

  3 -> .

  e -> E
