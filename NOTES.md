# Notes

## Open questions
- **Where are cells "marked to be left alone": in a rule, or on the grid?** Both work. A `?` in an after picture leaves that cell alone, and `lock` protects cells of the grid from every rule. A `?` speaks only for its own replacement, so another one in the same frame may write there.
- **Is drawing a character over itself a write?** Yes, so two replacements that both redraw a cell aren't made together. It isn't a change, so a locked cell allows it.
- **When are two rotations identical?** When their before pictures are the same and their after pictures are too. So `aa -> ab` keeps its half turn, which does something else. But rotations that only have the same effect stay apart too, and each gets a chance: `a? -> b?` is chosen four times as often as `c -> d`, and `aba -> ax?` twice as often as `aba -> axa`. The other choice is to count matches that make the same change as one.
- **Is it enough to mark the rule, once it has more than 26 pairs and rotations?** The rest share `*`, so in a Game of Life most marks name the rule but not the pair. The other choice is to letter just the pairs that each frame uses, and then a pair's letter would differ from frame to frame.
- **How large a grid has to be quick?** One that fits on a screen. Each frame searches the whole grid, so a maze that's twice as wide and tall takes up to 16 times as long. The other choice is to search again only around the cells that changed.
- **Should it speak Spanish?** The spec doesn't say. Keywords, messages and the guide are in plain English. Names, comments and pictures may use letters such as ñ.

## Rules that must always hold
1. Replacements made together all match the grid as it was.
2. Replacements made together never write to the same cell, and each is drawn in full.
3. A symmetric pattern gets no extra chances from its identical rotations.
4. The same seed gives the same frames, however I step through them.
5. Cells that I marked to be left alone never change.
6. A group that repeats goes on until nothing in it matches, and then stops.
7. Every cell that changed is marked with the rule that changed it.
8. An arrow with a picture on just one side is never taken for a picture, and I'm told which side is missing.
9. A comment never cuts a row of my picture short unless I put a space or a tab before it.

## Other rules
GUIDE.txt defines the language. Beyond it:
- There's no limit on frames, so `run` on a program that never ends goes on until it's stopped.
- A rule's pairs and their rotations are lettered A to Z, as `pictures rules` shows. Any more share the mark `*`, with `+` as its small letter.
- Where patches share a cell that didn't change, it has the small letter of one of them.
- `run` prints the marks under the grid when the two wouldn't fit in 80 columns. It prints no colors.
- In `step`, Enter, Home, End and Escape do what →, `b`, `e` and `q` do, and ↑ and ↓ scroll. Stepping or beginning again pauses. After the largest seed, `n` goes to the smallest.
- A `?` is part of its picture. It has to lie inside the grid, and `a? -> b?` has four different rotations.
- A rule's row of just two words lacks its after picture if the second is `->`, or else its before picture if the first is. The top such row is reported, even if spaces in the picture's place put it out of line with the other rows.
- Only a line's first `;` counts. One that touches a picture's row is reported ahead of that row's width or its missing picture.
- The starting grid can't contain `?`, and locking a character that isn't in it is a mistake.
- A character that's given two colors gets the later one.
- Programs are UTF-8, with either kind of line ending, and are indented by spaces or tabs.
