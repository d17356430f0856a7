# Notes

## Rules that must always hold
1. Replacements made together all match the grid as it was.
2. Replacements made together never write to the same cell, and each is drawn in full.
3. A symmetric pattern gets no extra chances from its identical rotations, even when its names trade places as it turns.
4. The same seed gives the same frames, however I step through them.
5. Cells that I marked to be left alone never change.
6. A group that repeats goes on until nothing in it matches, and then stops.
7. Every cell that changed is marked with the rule that changed it.
8. An arrow with a picture on just one side is never taken for a picture, and I'm told which side is missing.
9. A comment never cuts a row of my picture short unless I put a space or a tab before it.
10. A name stands for one character throughout a replacement, always one that its `let` allows, and never appears in my grid.
11. A program without `let` gives the same frames as it did before there were names, for every seed, except where rule 14 refuses it. It's as quick, but for the time that rule 13 allows.
12. With `wrap`, no place is special. If I slide the grid and its locks round by any number of rows and columns, the same patches match, slid with it, and each has the same chance.
13. A program without `wrap` gives the same frames as it did before edges could join, for every seed, except where rule 14 refuses it. I accept the time that joining edges added to such programs, which was 4% to 32%, and they get no slower than that.
14. A switched-off heading never hands its pictures to the pictures above it, and a blank row never drops out of a grid or a lock.
15. A patch never covers the same cell twice.

## Other rules
GUIDE.txt defines the language. Beyond it:
- A `?` speaks only for its own replacement. Only `lock` protects a cell from the others.
- Drawing a character over itself is a write, even on a locked cell, so two replacements that both redraw a cell aren't made together. It isn't a change, so a lock allows it.
- Rotations are identical only when both of their pictures are, with `?` counted as part of the picture. So `a? -> b?` has four different rotations, and each gets a chance.
- Two pairs of a rule, or their rotations, are also identical if renaming one for one, in both pictures, turns one into the other, and each name keeps its meaning. Meanings are the same if both are `any`, or both list the same characters, in any order, with `not` on both or neither. A name is never identical to `?` or to a plain character. The first of identical pairs is kept.
- Only a program that could be drawn by hand, with a grid that fits on a screen, has to be quick. There, a pair with eight names of ten characters each is about as quick as one with plain characters.
- Keywords, messages and the guide are in English. Names, rules' names, comments and pictures may use letters such as ñ.
- There's no limit on frames, so `run` on a program that never ends goes on until it's stopped.
- A rule's pairs and their rotations are lettered A to Z, as `pictures rules` shows. Any more share the mark `*`, with `+` as its small letter.
- Where patches share a cell that didn't change, it has the small letter of one of them.
- `run` prints the marks under the grid when the two wouldn't fit in 80 columns. It prints no colors.
- In `step`, Enter, Home, End and Escape do what →, `b`, `e` and `q` do, and ↑ and ↓ scroll. Stepping or beginning again pauses. After the largest seed, `n` goes to the smallest.
- Without `wrap`, a `?` has to lie inside the grid, like the rest of its picture.
- A rule's row of just two words lacks its after picture if the second is `->`, or else its before picture if the first is. The top such row is reported, even if spaces in the picture's place put it out of line with the other rows.
- Only a line's first `;` counts. One that touches a picture's row is reported ahead of that row's width or its missing picture.
- A switched-off heading may have its own comment after it, as in `;lock ; the walls`. The top one between a picture's rows is reported, ahead of what's wrong with the rows, even if they don't line up.
- The top blank line between the rows of a grid or a lock is reported after any switched-off heading there, and ahead of what's wrong with the rows. A line of other kinds of space, such as no-break ones, is blank too.
- The starting grid can't contain `?`. Locking a character that isn't in it is a mistake, and so is locking a name that has none of its characters in it.
- A character that's given two colors gets the later one, whether directly or through a name.
- A `let` goes outside any group, has nothing under it, and holds for the whole program. Its names and listed characters are each one character that a picture can hold, other than `?`, and a name can't be `=`. A list has at least one character, and they needn't be in the grid. Any other form is a mistake at its line.
- A name writes the character that it matched in the grid as it was. That's a write even over the same character. Whether a patch changes something, or a locked cell, goes by the actual characters.
- A pair has one letter and one line of the legend for each way that it faces, whatever its names matched. A name's cell that didn't change gets the small letter. `rules` and `step` show names as they're drawn.
- A name in an after picture that isn't in its before picture is reported at the top such row. A name in the starting grid is reported at its `let`, one that's given twice at the later `let`, and one in a list at the `let` that lists it.
- The `let` lines are read first, so a mistake in one is reported ahead of one in a grid, a lock, a color or a rule. A name in the starting grid is only noticed once the grid is read.
- A `wrap` with more words after it, with lines under it, or inside a group or a rule is a mistake at its line, and so is a second `wrap`. A picture's row may still spell `wrap`.
- A `wrap` or a `let` inside a rule is reported at its own line, however it and the rule's rows are indented. So is a `wrap` that comes between a rule and its rows, even at the left edge.
- With `wrap`, each way that a pair faces has one patch for each cell that its top left corner can lie on. So `aa -> bb` has two patches on the grid `aa`, though they cover the same cells. A facing that's wider or taller than the grid has none, but it keeps its letter, and `rules` shows it.
- A patch that runs over an edge counts as one in the legend, and its letters go on the cells that it covers, on both sides. `wrap` changes nothing in how `run` and `step` lay out the grid, or in what `rules` prints.
- A slid grid has the same chances, but the same seed may choose other patches on it.
- On any grid of dots and walls with one `S` and one `E`, the `path` example ends with `*` on the cells between them along one shortest way, and all else as it was drawn. If they touch side to side, or there's no way, the grid ends as it began.
- Programs are UTF-8, with either kind of line ending, and are indented by spaces or tabs.
