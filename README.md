# Little Pictures That Rewrite

`pictures` runs a small language of before-and-after pictures, which grow mazes, move sand and solve puzzles on a grid. Rules can rotate, apply once or everywhere, and sit in nested groups. With `let`, one name can stand for several characters, and with `wrap`, the grid's edges join. Each frame marks which rule changed each patch.

    grid
      o.o.o
      .....
      ..#..
      .....

    repeat
      rule fall: everywhere
        o -> .
        .    o

## Running it
Build it with `stet build -o tmp/pictures`, and put tmp/pictures on your PATH. The [guide](GUIDE.txt) and the [examples](examples) are built in, so it needs no internet.

    pictures guide                           # teaches the whole language
    pictures example maze > maze.txt         # also sand, path, frogs, triangle and layers
    pictures step maze.txt                   # steps forward and back with the arrow keys
    pictures run maze.txt --frames 3         # prints frames
    pictures run maze.txt --seed 7 --last    # prints only the last grid
    pictures rules maze.txt                  # shows each different rotation

It exits with 1 for a mistake in a program, and with 2 for a wrong command line, a file that it can't read, or `step` when its input or its output isn't a terminal. It exits with 101 if its output can't be written, as on a full disk, and quietly with 141 if the reader goes away, as after `| head`.

## Limits
- In a rule, a picture's row can be exactly `->` only on the arrow's row, as in `-> -> <-`. On any other row it's taken for an arrow with a picture missing.
- A line that begins with `;`, after any indentation, is a comment, even between a picture's rows. So a row that begins with one is left out, with no warning.
- A comment line is a *switched-off heading* if, without its leading semicolons, spaces and tabs, it would be a correct `rule` line, or a bare `grid` or `lock`. One that lies anywhere between two picture rows of the same grid, lock or rule is a mistake, even if it was meant as a note or its own pictures are commented out too.
- A `wrap` that's indented under `grid` is a row of its picture. So in a grid four cells wide, with no blank line between it and the other rows, it's accepted, and joins no edges.
- Each frame searches the whole grid. That's instant for a grid that fits on a screen. A whole maze of 101 by 101 takes about 2 seconds, and one of 201 by 201 about 30.

## What's proved
These hold for every seed, and for any program that's accepted. Each says where its proof stops. They all depend on two jobs that are only tested:
- **Reading the file:** which programs are accepted, splitting one into lines and keywords, which lines are under which, and that no rule or pair is left out.
- **Showing the frames:** that `run` prints them all, and that `run` and `step` lay out the grid, its marks and the legend correctly.

A patch *matches* when the grid shows its before picture, and its after picture would change at least one cell and no locked one.

**Frames.** Each frame after the start comes from applying one of the program's rules to the frame before, and looks different from it. When there's no next frame, the grid stays as it was. Within a frame:
- The replacements all match the grid as it was. No two write to the same cell, and each is drawn in full.
- A cell that none of them writes stays as it was, and a `?` writes nothing.
- A rule that matches on its turn makes a replacement. `once` makes just one. `everywhere` only leaves out a match if another that it made writes to one of the same cells.

**Locks.** A cell is locked just when a `lock` lists its starting character or a name for it, or draws an x on it. A locked cell never changes.

**Pairs.** A pair's before picture is the first word of each of its rows, and its after picture is the last. A row that has an arrow with a picture on just one side is never accepted. Saying which side is missing is only tested.

**Names.** Each name is given once, holds for every rule, and means what its `let` says, whatever the order and repeats of its list. Throughout one replacement, a name matches and writes a single character, which its `let` allows. No name is in the starting grid, and no replacement puts one there.

**Edges.** The grid's edges join just when `wrap` is on a line that isn't indented under another, and they stay joined for the whole run. Without `wrap`, a patch only matches inside the grid. With it:
- If the grid and its locks are slid round by any number of rows and columns, the same patches match, slid with it.
- A patch never covers the same cell twice, even with its `?` cells. A facing that's wider or taller than the grid never matches, and any other may run over an edge.
- All else that's proved here holds over an edge too.

**Rotations.** A rule turns just when it says `rotate`, and mirrors just when it says `mirror`. It tries its pairs in each of those ways, and in no other. Identical pairs count once, and so do those that only differ by trading names of the same meaning. Labels such as "turned left" are only tested, and so is keeping the first of two identical pairs.

**Chances.** The list that a rule chooses from has each match exactly once, including those that run over an edge. Different matches count separately even if they make the same change, as the four turns of `a? -> b?` do. That each is then chosen equally often is only tested, and so is fairness when two want the same cell.

**Groups.** A program makes a frame if any of its rules matches the starting grid. The search for the next frame always ends, though a program may make frames forever. Once a group is reached:
- `repeat` goes on until nothing in it matches or it has had its count of rounds, and it never has more than that count.
- `first` and `random` change something if anything in them matches.

The order is only tested: that a program, or a round of a `repeat`, runs each thing in it once, from top to bottom, and that `first` and `random` run just one, and choose it correctly.

**Seeds.** For one program and seed, the frame with a given number is always the same, whether `run` prints it or `step` reaches it, forward or backward. No frame depends on a clock, another file or any other source of chance. `run` and `step` begin with the seed that they're given, and only the `n` key changes it. A step moves by exactly one frame, except at either end. That another seed gives other luck is only tested, and so are reading the command line, `--frames`, `--last` and which key does what.

**Marks.** Every cell that changed has the capital letter of the patch that wrote it, and no other cell has a capital. Each such letter has a line in the legend that names the rule. If a rule has more than 26 pairs, counting their rotations, those after Z are still marked and named, but that their mark is `*` is only tested. So are the small letters and the rest of the legend's line.

The proofs are about code that runs to its end, so they don't rule out a crash or running out of memory. They rely on the claims of Stet's own libraries.

## What's only tested
Besides the jobs named above:
- Reading the grid's picture, rules' names, how groups nest, their counts, colors (with or without names), and the messages for mistakes. Generated trees of rules and groups are written out and read back.
- That a comment never cuts a picture's row short unless there's a space or a tab before it. A semicolon is tried after each character of every kind of line.
- That a switched-off heading never hands its pictures to those above it, and that a blank row never drops out of a grid or a lock. Generated comments are put under every kind of line, and mixed with blank lines around a picture's rows.
- That the `path` example finds a shortest way on any grid. It's compared with a plain search, on generated grids of up to 8 by 8.
- That `step` refuses to start without a keyboard or a screen, and leaves the terminal as it was.
- Whole runs of nested `repeat`, `first` and `random`, which are compared with a simple model. That `random` chooses evenly is counted over many seeds.
- Whole rules with names, with and without `wrap`, from their text to the grid that they leave, which are compared with a model that spells out every plain pair, tries every renaming and walks round the edges a cell at a time. A Game of Life glider is flown over a corner and back to its start.
- That a program without `let` gives the frames that it gave before there were names. The five older examples are checked for three seeds, with a saved copy of the `path` of that time. Those and `layers` also check that a program without `wrap` gives the frames that it did. Speed is only measured by hand.
- Laying out the printed frames and the stepping screen. The two are compared with each other for several seeds.

## What's checked as it runs
A cell that's read or written has to be inside its picture, the two pictures of a pair have to be the same size, a name in an after picture has to be in its before picture, the starting grid can't hold a `?`, and no number may overflow. Where the compiler can't prove one of those, it's checked, and the program stops if it fails.
