# Reviews

## 2027-01-08, at 007106f (after `wrap`)
No bug found.

### What was tried
All of it on the built command.
- **6,000 random programs** (21,107 frames) that mix `wrap`, names, both kinds of lock, `?`, rotations, nested groups and pictures larger than the grid. Each printed grid, mark and legend line, the order of the rules, and where each run ended all agreed with a separate model. Runs were followed for up to eight frames.
- **Luck,** counted over 1,500 seeds each: symmetric pairs, collisions over an edge, and `random`. Each match had an even chance.
- **Odd files:** empty, doubled, piped in, reached through a link, other encodings and line endings, invisible and wide characters, rows that spell a keyword or an arrow, and three examples cut short at every byte. Also the extremes of `repeat`, `--seed` and `--frames`. None crashed.
- **`step` on a real terminal:** bursts of keys, resizing down to one cell, Ctrl-Z, Ctrl-C, emptying the file while it's open, and stepping back from frame 15,400,000 (in 3 MB). The maze's last frame was the one that `run` prints.
- **Size:** one frame of a 1000 by 1000 grid with `wrap` took 0.2 s, as did groups nested 3,000 deep. Mazes took the 2 s and 30 s that README.md gives.

### For the owner to decide
Each of these could surprise a learner, and gives no warning. The likeliest is first.

1. **With `wrap`, should a picture that's larger than the grid match?** This is the open question in NOTES.md. On a grid of one row, a turned picture sees one cell three times, so a lone `o` counts as three in a line:

       grid
         o.oo.ooo.
       wrap
       rule three in a line: everywhere, rotate
         ooo -> ***

   It gives `*.**.***.`. Without `wrap`, or with a second row of dots, that row becomes `o.oo.***.`. The other choice is that such a picture never matches.
2. **Should a row of spaces in the grid be a mistake?** The three rows `o`, a space and `.` make a grid of two rows, since the space is read as a blank line. A space inside a row is told to be a `.`. README.md's limits don't mention this.
3. **Should an indented `wrap` after a blank line be a row of the grid?** Under the grid `...o` it becomes a second row, and joins no edges. README.md gives this limit, and it needs a grid just four cells wide. Refusing a blank line in a grid would settle this and 2, though not a `wrap` directly under the last row.

These gaps were tried too, and are as the owner has already settled them:
- A row that begins with `;` is dropped, so the rows `o.`, `;;` and `..` make a grid of two rows.
- In a rule that rotates, `a? -> b?` is chosen four times as often as `c -> d` (788 seeds to 212).
- Past 26 pairs, several lines of the legend share `*`.

## 2027-01-08, at cf4d1f5 (where the first review didn't look)
One small bug, in a message. No wrong frame was found.

### Bug: a `wrap` inside a rule, with lines under it, is blamed on the next line
Give this to `pictures run`:

    grid
      ..o
    rule walk: once
      wrap
        o. -> .o

- **The right answer** is a mistake at line 4 that says to move `wrap` to the left edge, as it does when the pair lines up with `wrap`. NOTES.md says that a `wrap` with lines under it, or inside a rule, is a mistake at its line, and the ticket adds that it says how to put it right.
- **The program** exits with 1, but never mentions `wrap`. It says `line 5: the rows of a picture have to line up. Draw an empty cell as '.', and not as a space`.

### What was tried
All of it on the built command.
- **The six examples,** with 200 seeds each. Every maze was complete and had no loop, the path was a shortest one, the frogs swapped sides, no grain was lost, and the triangle was Sierpinski's. Some were also edited as a learner might.
- **Older builds,** from before `wrap` and before `let`. 1,500 random programs (84,132 frames) printed the same bytes as on each build that could read them. Six programs were timed too.
- **Luck in nested groups.** For 30 random trees of `repeat`, `first` and `random`, the last grids of 600 seeds each fitted the exact chances.
- **What `step` draws.** 300 screens, reached by random arrows, `b` and `n`, had the same title, grid, marks and legend as `run`. Also scrolling, a long rule name, and quitting a fast forward through a full screen of Life.
- **Old and failing terminals:** other terminal types, locales and key codes, pasted text, stray bytes, signals and hanging up. `step` always ended when it should, and put the modes back if the terminal was still there. Output to a full disk is reported, though with exit code 101, which README.md doesn't list.
- **A learner's slips,** about 50 of them: misplaced arrows and keywords, commented-out headings, spaces for cells, and odd counts and command lines.

### For the owner to decide
The likeliest to matter is first.

1. **Should commenting out a heading leave its picture in use?** The lines under it join whatever is above, with no warning. Here `walk` rubs out the `o` for 48 seeds in 100:

       grid
         o..
       rule walk: once
         o. -> .o

       ;rule rub out: once
         o -> .

   Likewise, `;lock` after the grid turns the lock's picture into more rows of the grid, at any width. Refusing a blank line in a grid, as the first review suggests, would catch that wherever a blank line comes before `;lock`.
2. **Should the `path` example work on any grid?** It begins "Finds a shortest way from S to E", and only a later comment says that E has one door. With the rows `S.E.`, `.##.` and `....`, it draws the way of 8 steps, and not that of 2, for 53 seeds in 100.
3. **Is a quarter longer still "as quickly"?** Rule 13 promises that for a program without `wrap`. A maze of 79 by 47 took 0.111 s, against 0.090 s at 862ceb1, and one of 101 by 101 took 0.85 s against 0.68 s (medians of 15 runs). The other four programs took 4% to 32% longer. It's too little to notice while stepping.
4. **Should a cell that's `?` in both pictures get a small letter?** The guide says that a small letter is "a cell of a patch that stayed as it was", but `o? -> x?` is marked `A.`, and not `Aa`. The tests expect that, and neither the guide nor NOTES.md says so.
