# Reviews

## 2027-01-08, at 007106f (after `wrap`)
No bug found.

### What was tried
All of it on the built command.
- **6,000 random programs** (21,107 frames) that mix `wrap`, names, both kinds of lock, `?`, rotations, nested groups and pictures larger than the grid. Each printed grid, mark and legend line, the order of the rules, and where each run ended all agreed with a separate model. Runs were followed for up to eight frames.
- **Luck,** counted over 1,500 seeds each: symmetric pairs, collisions over an edge, and `random`. Each match had an even chance.
- **Odd files:** empty, doubled, piped in, reached through a link, other encodings and line endings, invisible and wide characters, rows that spell a keyword or an arrow, and three examples cut short at every byte. Also the extremes of `repeat`, `--seed` and `--frames`. None crashed.
- **`step` on a real terminal:** bursts of keys, resizing down to one cell, Ctrl-Z, Ctrl-C, emptying the file while it's open, and stepping back from frame 15,400,000 (in 3 MB). The maze's last frame was the one that `run` prints.
- **Size:** one frame of a 1000 by 1000 grid with `wrap` took 0.2 s, as did groups nested 3,000 deep. Mazes took the 2 s and 30 s that README.md gives.

### For the owner to decide
Each of these could surprise a learner, and gives no warning. The likeliest is first.

1. **With `wrap`, should a picture that's larger than the grid match?** This is the open question in NOTES.md. On a grid of one row, a turned picture sees one cell three times, so a lone `o` counts as three in a line:

       grid
         o.oo.ooo.
       wrap
       rule three in a line: everywhere, rotate
         ooo -> ***

   It gives `*.**.***.`. Without `wrap`, or with a second row of dots, that row becomes `o.oo.***.`. The other choice is that such a picture never matches.
2. **Should a row of spaces in the grid be a mistake?** The three rows `o`, a space and `.` make a grid of two rows, since the space is read as a blank line. A space inside a row is told to be a `.`. README.md's limits don't mention this.
3. **Should an indented `wrap` after a blank line be a row of the grid?** Under the grid `...o` it becomes a second row, and joins no edges. README.md gives this limit, and it needs a grid just four cells wide. Refusing a blank line in a grid would settle this and 2, though not a `wrap` directly under the last row.

These gaps were tried too, and are as the owner has already settled them:
- A row that begins with `;` is dropped, so the rows `o.`, `;;` and `..` make a grid of two rows.
- In a rule that rotates, `a? -> b?` is chosen four times as often as `c -> d` (788 seeds to 212).
- Past 26 pairs, several lines of the legend share `*`.
