#!/bin/sh
# Runs the built program on far more than anyone would draw by hand, and checks that a seed's frames
# stay the same from one build to the next.
set -eu

row=$(printf '%01000d' 0)
{
  echo grid
  yes " $row" | head -n 1000
  printf 'rule pair up: everywhere, rotate\n 00 -> ab\n'
} > million
"$PROGRAM" run million --last > out

# A cell that was written twice would leave an a or a b without its partner.
test "$(tr -cd a < out | wc -c)" -eq "$(tr -cd b < out | wc -c)"
if grep -q 00 out; then
  echo "a match with room for it was left out"
  exit 1
fi

awk 'BEGIN {
  print "grid\n a"
  for (depth = 0; depth < 2000; depth++) { print indent "repeat"; indent = indent " " }
  print indent "rule deep: once\n" indent " a -> b"
}' > deep
test "$("$PROGRAM" run deep --last)" = b

"$PROGRAM" example maze > maze
test "$("$PROGRAM" run maze --seed 1 --last | sed -n 4p)" = '#...#.#.#...#.#...#.....#.....#.#...#'
