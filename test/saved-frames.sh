#!/bin/sh
# Checks that a seed's frames stay the same from one build to the next.
set -eu

"$PROGRAM" example maze > maze
test "$("$PROGRAM" run maze --seed 1 --last | sed -n 4p)" = '#...#.#.#...#.#...#.....#.....#.#...#'

# The checksum is of the frames that these printed before there were names. The path example has
# changed since, so this runs a saved copy of it.
for example in sand frogs triangle; do "$PROGRAM" example "$example" > "$example"; done
for file in maze sand "$(dirname "$0")/old-path.txt" frogs triangle; do
  for seed in 1 2 -7; do "$PROGRAM" run "$file" --seed "$seed"; done
done > frames
test "$(cksum < frames)" = '197653260 1551663'

# And this is of the frames that an example with names printed before edges could join.
"$PROGRAM" example layers > layers
for seed in 1 2 -7; do "$PROGRAM" run layers --seed "$seed"; done > frames
test "$(cksum < frames)" = '4289300198 41629'
