#!/bin/sh
# Flies a Game of Life glider over both edges of a grid that wraps, and back to where it began.
set -eu

printf '%s\n' .o.... ..o... ooo... ...... ...... ...... > start
{
  printf 'wrap\ngrid\n'
  sed 's/^/ /' start
  printf 'repeat\n rule life: everywhere\n'

  # A pair for each neighborhood. Those that change nothing never match.
  awk 'BEGIN {
    for (bits = 0; bits < 512; bits++) {
      alive = 0
      for (at = 0; at < 9; at++) {
        cell[at] = int(bits / 2 ^ at) % 2 ? "o" : "."
        if (at != 4 && cell[at] == "o") alive++
      }
      middle = alive == 3 || (alive == 2 && cell[4] == "o") ? "o" : "."
      print "  " cell[0] cell[1] cell[2] " -> ???"
      print "  " cell[3] cell[4] cell[5] "    ?" middle "?"
      print "  " cell[6] cell[7] cell[8] "    ???\n"
    }
  }'
} > life

# It moves one row down and one column right in four frames.
printf '%s\n' o...oo ...... ...... ...... .....o o..... > corner
"$PROGRAM" run life --frames 16 --last | diff corner -
"$PROGRAM" run life --frames 24 --last | diff start -
