# Little Pictures That Rewrite

`pictures` is a command for someone who is learning to program, even on an old computer with no internet. You draw a grid of characters and some rules. Each rule is a pair of little pictures: a patch to look for, and what that patch becomes. The command applies the rules and prints a frame for each change, with marks that show which rule made it. A few rules are enough to grow a maze, pour sand or solve a puzzle.

## A first run
In this folder, build the command, save a program in which raindrops fall, and run it:

```sh
stet build -o tmp/pictures

cat > tmp/rain.txt <<'END'
grid
  o.o
  ..#
  ...

repeat
  rule fall: everywhere
    o -> .
    .    o
END

tmp/pictures run tmp/rain.txt
```

The rule says that an `o` above a dot becomes a dot above an `o`, and `repeat` applies it until nothing matches. The last command prints this:

```text
Frame 0: the start, with seed 1
o.o
..#
...

Frame 1: fall
..o   A..
o.#   A..
...   ...
A = fall (line 8), 1 patch

Frame 2: fall
..o   ...
..#   A..
o..   A..
A = fall (line 8), 1 patch

Finished at frame 2.
```

In each frame after the start, the new grid is on the left and its marks are on the right. A capital letter marks a cell that changed, and the legend underneath names its rule. The drop on the right stays where it is, because there's a `#` under it.

## The commands
Rules can also rotate, apply just once, and sit in nested groups. With `let`, one name can stand for several characters, and with `wrap`, the grid's edges join. The [guide](GUIDE.txt) teaches all of that. It and the [examples](examples) are built into the command, so put tmp/pictures on your PATH and try these:

```sh
pictures guide                           # teaches the whole language
pictures example maze > maze.txt         # also sand, path, frogs, triangle and layers
pictures step maze.txt                   # steps forward and back with the arrow keys
pictures run maze.txt --frames 3         # stops at frame 3
pictures run maze.txt --seed 7 --last    # uses other luck, and prints only the last grid
pictures rules maze.txt                  # shows each different rotation
```

| Exit code | Meaning |
|-|-|
| 0 | The command succeeded. |
| 1 | The program has a mistake. The message gives its line. |
| 2 | The command line is wrong, the file can't be read, or the input or the output of `step` isn't a terminal. |
| 101 | The output can't be written, as on a full disk. |
| 141 | The reader went away, as after `\| head`. There's no message. |

## Limits
- In a rule, a picture's row can be exactly `->` only on the arrow's row, as in `-> -> <-`. On any other row it's taken for an arrow with a picture missing.
- A line that begins with `;`, after any indentation, is a comment, even between a picture's rows. So a row that begins with one is left out, with no warning.
- A comment line is a *switched-off heading* if, without its leading semicolons, spaces and tabs, it would be a correct `rule` line, or a bare `grid` or `lock`. One that lies anywhere between two picture rows of the same grid, lock or rule is a mistake, even if it was meant as a note or its own pictures are commented out too.
- A `wrap` that's indented under `grid` is a row of its picture. So in a grid four cells wide, with no blank line between it and the other rows, it's accepted, and joins no edges.
- Each frame searches the whole grid. That's instant for a grid that fits on a screen. A whole maze of 101 by 101 takes about 2 seconds, and one of 201 by 201 about 30.

## What's proved
The statements in this section are proved for every seed, and for any program that's accepted. They all depend on two jobs that are [only tested](#whats-only-tested), which are reading the file and showing the frames. The proofs are about code that runs to its end, so they don't rule out a crash or running out of memory. They rely on the claims of Stet's own libraries.

A patch *matches* when the grid shows its before picture, and its after picture would change at least one cell and no locked one.

**Frames.** Each frame after the start comes from applying one of the program's rules to the frame before, and looks different from it. When there's no next frame, the grid stays as it was. Within a frame:
- The replacements all match the grid as it was. No two write to the same cell, and each is drawn in full.
- A cell that none of them writes stays as it was, and a `?` writes nothing.
- A rule that matches on its turn makes a replacement. `once` makes just one. `everywhere` only leaves out a match if another that it made writes to one of the same cells.

**Locks.** A cell is locked just when a `lock` lists its starting character or a name for it, or draws an x on it. A locked cell never changes.

**Pairs.** A pair's before picture is the first word of each of its rows, and its after picture is the last. A row that has an arrow with a picture on just one side is never accepted.

**Names.** Each name is given once, holds for every rule, and means what its `let` says, whatever the order and repeats of its list. Throughout one replacement, a name matches and writes a single character, which its `let` allows. No name is in the starting grid, and no replacement puts one there.

**Edges.** The grid's edges join just when `wrap` is on a line that isn't indented under another, and they stay joined for the whole run. Without `wrap`, a patch only matches inside the grid. With it:
- If the grid and its locks are slid round by any number of rows and columns, the same patches match, slid with it.
- A patch never covers the same cell twice, even with its `?` cells. A facing that's wider or taller than the grid never matches, and any other may run over an edge.
- All else that's proved here holds over an edge too.

**Rotations.** A rule turns just when it says `rotate`, and mirrors just when it says `mirror`. It tries its pairs in each of those ways, and in no other. Identical pairs count once, and so do those that only differ by trading names of the same meaning.

**Chances.** The list that a rule chooses from has each match exactly once, including those that run over an edge. Different matches count separately even if they make the same change, as the four turns of `a? -> b?` do.

**Groups.** A program makes a frame if any of its rules matches the starting grid. The search for the next frame always ends, though a program may make frames forever. Once a group is reached:
- `repeat` goes on until nothing in it matches or it has had its count of rounds, and it never has more than that count.
- `first` and `random` change something if anything in them matches.

**Seeds.** For one program and seed, the frame with a given number is always the same, whether `run` prints it or `step` reaches it, forward or backward. No frame depends on a clock, another file or any other source of chance. `run` and `step` begin with the seed that they're given, and only the `n` key changes it. A step moves by exactly one frame, except at either end.

**Marks.** Every cell that changed has the capital letter of the patch that wrote it, and no other cell has a capital. Each such letter has a line in the legend that names the rule. If a rule has more than 26 pairs, counting their rotations, those after Z are still marked and named.

## What's only tested
Nothing in this section is proved.

**Reading the file.** Tests cover which programs are accepted, how one is split into lines and keywords, which lines are under which, and that no rule or pair is left out. They also cover reading the grid's picture, rules' names, how groups nest, their counts, and colors, with or without names. Generated trees of rules and groups are written out and read back.

**Mistakes.** Tests check the messages, including which side of an arrow is missing, and which of several mistakes is reported.

**Comments and blank lines.** A semicolon is tried after each character of every kind of line, to check that a comment never cuts a picture's row short unless there's a space or a tab before it. Generated comments and blank lines check that a switched-off heading never hands its pictures to those above it, and that a blank row never drops out of a grid or a lock.

**Whole rules.** Rules with names, with and without `wrap`, are followed from their text to the grid that they leave. They're compared with a model that spells out every plain pair, tries every renaming, keeps the first of two identical pairs and walks round the edges a cell at a time. A Game of Life glider is flown over a corner and back to its start.

**The order in a group.** Whole runs are compared with a simple model. That checks that a program, or a round of a `repeat`, runs each thing in it once, from top to bottom, and that `first` and `random` run just one, and choose it correctly.

**Fair luck.** Counts over many seeds check that each match is chosen equally often, that two which want the same cell have equal chances, and that `random` chooses evenly. Other tests check that another seed gives other luck.

**The same frames in every build.** All six examples are compared with saved checksums of their frames, for three seeds. For `path`, that's a saved copy of an older version.

**Showing the frames.** Tests check that `run` prints them all, and that `run` and `step` lay out the grid, its marks and the legend correctly. That includes the small letters, the mark `*` for pairs after Z, labels such as "turned left" and the rest of the legend's line. The two commands are compared with each other for several seeds.

**Options and keys.** Tests cover reading the command line, `--frames`, `--last`, the exit codes and which key does what. They also check that `step` refuses to start without a keyboard or a screen, and leaves the terminal as it was.

**The `path` example.** It's compared with a plain search for a shortest way, on generated grids of up to 8 by 8.

Speed is only measured by hand.

## What's checked as it runs
A cell that's read or written has to be inside its picture, the two pictures of a pair have to be the same size, a name in an after picture has to be in its before picture, the starting grid can't hold a `?`, and no number may overflow. Where the compiler can't prove one of those, it's checked, and the program stops if it fails.

## Changing the program
[SPEC.md](SPEC.md) is the owner's brief, and [NOTES.md](NOTES.md) has the rules to keep. To check a change, run `stet prove --thorough` and then `stet test --thorough --scripts`.

- src/parse.stet reads a program, with the modules in src/parse/.
- src/matching.stet finds a rule's matches, src/rewrite.stet writes them, and src/run.stet goes through the groups a frame at a time.
- src/specs/ says what matching and writing have to do, and src/proofs/ has the lemmas that the proofs need.
- src/main.stet is the command. src/printout.stet lays out what it prints, and src/stepper.stet is the stepping screen.
- A module's tests are beside it. src/rule_model.tests is the slow model of whole rules, src/end_to_end/ runs the command on a simulated machine, and the scripts in test/ run the built one.
