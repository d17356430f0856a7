# Little Pictures That Rewrite

`pictures` runs a small language of before-and-after pictures, which grow mazes, move sand and solve puzzles on a grid. Rules can rotate, apply once or everywhere, and sit in nested groups. Each frame marks which rule changed each patch.

    grid
      o.o.o
      .....
      ..#..
      .....

    repeat
      rule fall: everywhere
        o -> .
        .    o

## Running it
Build it with `stet build -o tmp/pictures`, and put tmp/pictures on your PATH. The [guide](GUIDE.txt) and the [examples](examples) are built in, so it needs no internet.

    pictures guide                           # teaches the whole language
    pictures example maze > maze.txt         # also sand, path, frogs and triangle
    pictures step maze.txt                   # steps forward and back with the arrow keys
    pictures run maze.txt --frames 3         # prints frames
    pictures run maze.txt --seed 7 --last    # prints only the last grid
    pictures rules maze.txt                  # shows each different rotation

It exits with 1 for a mistake in a program, and with 2 for a wrong command line, a file that it can't read, or `step` with no terminal.

Each frame searches the whole grid. That's instant for a grid that fits on a screen. A whole maze of 101 by 101 takes about 2 seconds, and one of 201 by 201 about 30.

## What's proved
Each time a rule is applied, for any rule, grid and seed:
- The replacements all match the grid as it was. No two write to the same cell, and each is drawn in full.
- A cell that none of them writes stays as it was, and a `?` writes nothing. A locked cell always has its starting character.
- A rule that matches makes a replacement. `once` makes just one, and `everywhere` leaves out only a match that collides with one that it made.
- A rule never holds two identical pairs of pictures, and each match is in the list to choose from exactly once.

Turning or mirroring a picture is also proved to put each cell in the right place.

## What's only tested
- Reading a program, including which cells it locks and which ways each rule faces.
- That the random choice among matches is even.
- That groups run in the right order, and repeat until nothing matches. `repeat` and `first` are compared with a simple model.
- That the same seed gives the same frames, forward or backward. The compiler also checks that a run can't reach a clock, a file or any other source of chance.
- The marks, the printed frames and the stepping screen.
