# Notes

## Rules that must always hold
1. Replacements made together all match the grid as it was.
2. Replacements made together never write to the same cell, and each is drawn in full.
3. A symmetric pattern gets no extra chances from its identical rotations, even when its names trade places as it turns.
4. The same seed gives the same frames, however I step through them.
5. Cells that I marked to be left alone never change.
6. A group that repeats goes on until nothing in it matches, and then stops.
7. Every cell that changed is marked with the rule that changed it.
8. An arrow with a picture on just one side is never taken for a picture, and I'm told which side is missing.
9. A comment never cuts a row of my picture short unless I put a space or a tab before it.
10. A name stands for one character throughout a replacement, always one that its `let` allows, and never appears in my grid.
11. With `wrap`, no place is special. If I slide the grid and its locks round by any number of rows and columns, the same patches match, slid with it. Each has the same chance as before, though the same seed may choose others.
12. A switched-off heading never hands its pictures to the pictures above it, and a blank row never drops out of a grid or a lock.
13. A patch never covers the same cell twice.

## Other rules
GUIDE.txt defines the language, and README.md has its limits. These rules are in neither.

### Writing a program
- Programs are UTF-8, with either kind of line ending, and are indented by spaces or tabs. A line of other kinds of space, such as no-break ones, is blank.
- Keywords, messages and the guide are in English. Names, rules' names, comments and pictures may use letters such as ñ.
- Only a line's first `;` counts, but a switched-off heading may have its own comment after it, as in `;lock ; the walls`.
- The starting grid can't contain `?`. Locking a character that isn't in it is a mistake, and so is locking a name that has none of its characters in it.
- A character that's given two colors gets the later one, whether directly or through a name.
- A `let`'s names and listed characters are each one character that a picture can hold. A list has at least one character, and they needn't be in the grid.

### Matching and writing
- Drawing a character over itself is a write, even on a locked cell or through a name, so two replacements that both redraw a cell aren't made together. It isn't a change, so a lock allows it. Whether a name changes a cell goes by the character that it matched, in the grid as it was.
- Two pairs of a rule, or their rotations, are identical if renaming one for one, in both pictures, turns one into the other, and each name keeps its meaning. Meanings are the same if both are `any`, or both list the same characters, in any order, with `not` on both or neither. The first of identical pairs is kept.
- Without `wrap`, a `?` has to lie inside the grid, like the rest of its picture.
- With `wrap`, each way that a pair faces has one patch for each cell that its top left corner can lie on. So `aa -> bb` has two patches on the grid `aa`, though they cover the same cells.
- Only a program that could be drawn by hand, with a grid that fits on a screen, has to be quick. There, a pair with eight names of ten characters each is about as quick as one with plain characters.

### Showing frames
- A pair has one letter for each way that it faces, and one line of the legend, whatever its names matched. A rule's letters go from A to Z, as `pictures rules` shows, and any more share the mark `*`, with `+` as its small letter. A facing that's wider or taller than the grid keeps its letter, and `rules` shows it.
- A name's cell that didn't change gets the small letter. Where patches share a cell that didn't change, it has the small letter of one of them.
- `rules` and `step` show names as they're drawn.
- `run` prints the marks under the grid when the two wouldn't fit in 80 columns. It prints no colors.
- There's no limit on frames, so `run` on a program that never ends goes on until it's stopped.
- In `step`, Enter, Home, End and Escape do what →, `b`, `e` and `q` do, and ↑ and ↓ scroll. Stepping or beginning again pauses. After the largest seed, `n` goes to the smallest.

### Which line a mistake is reported at
- A `wrap` or a `let` is reported at its own line if it has the wrong form, has lines under it, or is inside a group or a rule, however it and the rule's rows are indented. So is a second `wrap`, and one that comes between a rule and its rows, even at the left edge. A picture's row may still spell either word.
- A rule's row of just two words lacks its after picture if the second is `->`, or else its before picture if the first is. The top such row is reported, even if spaces in the picture's place put it out of line with the other rows.
- A name in an after picture that isn't in its before picture is reported at the top such row. A name in the starting grid is reported at its `let`, one that's given twice at the later `let`, and one in a list at the `let` that lists it.

### Which mistake comes first
Of several mistakes, just one is reported. They're looked for in this order:
1. An invisible character.
2. A line that lines up with none above it, or a mistake among a picture's rows that may be its cause.
3. A mistake in the `let` lines.
4. A mistake in the grid, a `wrap`, a color, a group or a rule, from the top down. A `wrap` between a rule and its rows comes ahead of the lines that it lines up with. A name in the starting grid is noticed once the grid is read.
5. A missing grid.
6. A mistake in a lock.

Under a grid, a lock or a rule, the top switched-off heading between the rows comes first, and then the top blank line between a grid's or a lock's rows. Both come ahead of what's wrong with the rows, even if they don't line up. A `;` that touches a row comes ahead of that row's width or its missing picture.
