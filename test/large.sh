#!/bin/sh
# Runs the built program on far more than anyone would draw by hand.
set -eu

row=$(printf '%01000d' 0)
{
  echo grid
  yes " $row" | head -n 1000
  printf 'rule pair up: everywhere, rotate\n 00 -> ab\n'
} > million
"$PROGRAM" run million --last > out

# A cell that was written twice would leave an a or a b without its partner.
test "$(tr -cd a < out | wc -c)" -eq "$(tr -cd b < out | wc -c)"
if grep -q 00 out; then
  echo "a match with room for it was left out"
  exit 1
fi

awk 'BEGIN {
  print "grid\n a"
  for (depth = 0; depth < 2000; depth++) { print indent "repeat"; indent = indent " " }
  print indent "rule deep: once\n" indent " a -> b"
}' > deep
test "$("$PROGRAM" run deep --last)" = b

# Eight names of ten characters each stand for a hundred million plain pairs, so this only ends if
# they aren't tried one by one. Spinning a ring moves digits, and never makes or loses one.
row=$(printf '0123456789%.0s' $(seq 100))
{
  echo grid
  yes " $row" | head -n 1000
  echo 'let A B C D E F G H = 0 1 2 3 4 5 6 7 8 9'
  printf 'repeat 3\n rule spin: everywhere, rotate, mirror\n  ABC -> HAB\n  H?D G?C\n  GFE FED\n'
} > digits
"$PROGRAM" run digits --last > out
test "$(grep -c "$row" out)" -eq 0
for digit in 0 1 2 3 4 5 6 7 8 9; do test "$(tr -cd $digit < out | wc -c)" -eq 100000; done

# With wrap, no match is left out across an edge either.
{ cat million; echo wrap; } > round
"$PROGRAM" run round --last > out
test "$(tr -cd a < out | wc -c)" -eq "$(tr -cd b < out | wc -c)"
test "$(grep -c -e 00 -e '^0.*0$' out)" -eq 0

# This pair would go round its grid 50,000 times, so it never matches.
{
  printf 'wrap\ngrid\n a\n b\nrule coil: once\n a -> x\n b y\n'
  awk 'BEGIN { for (lap = 1; lap < 50000; lap++) print " a x\n b y" }'
} > coil
test "$("$PROGRAM" run coil --last | tr -d '\n')" = ab
