LITTLE PICTURES THAT REWRITE

A program is a grid of characters and some rules. A rule is two little
pictures: a patch to look for, and what that patch becomes.


YOUR FIRST PROGRAM

Type this in any text editor, and save it as rain.txt:

    grid
      o.o.o
      .....
      ..#..
      .....

    repeat
      rule fall: everywhere
        o -> .
        .    o

The rule says: where there's an o above a dot, put a dot above an o.
Now try these:

    pictures step rain.txt     step through it with the arrow keys
    pictures run rain.txt      print every frame
    pictures rules rain.txt    show every way that the rules can face

Lines that are indented belong to the line above them. Pictures can use any
character that's one cell wide, except a space and a semicolon. A dot isn't
special. It just looks empty. Draw an empty row as dots too, since a blank line
between the rows of a grid or a lock is a mistake.

A semicolon (;) begins a comment. After a row of a picture, it needs a space or
a tab before it. A line that begins with a semicolon is all comment, even if
it's indented or between the rows of a picture.

To switch off a rule, put a semicolon before its heading and before each row of
its pictures. The same goes for a grid or a lock. A heading that's switched off
between two rows is a mistake, since its pictures would join those above it.


READING A FRAME

Each time a rule changes the grid, you get a new frame:

    Frame 2: fall
    .....   .....
    ..o..   A...A
    o.#.o   A...A
    .....   .....
    A = fall (line 9), 2 patches

The new grid is on the left, and its marks are on the right. A capital letter
is a cell that changed. A small letter is a cell of a patch that stayed as it
was. A cell that's ? in both pictures (see below) gets no letter from its patch.
The lines underneath say which rule each letter is, and how it faced.


RULES

Write "rule", a name that you choose, a colon, and then one of these:

    once         change one matching patch, chosen at random
    everywhere   change all the matching patches together

You can add either or both of these, as in "rule dig: once, rotate":

    rotate       the pictures may also be turned right, left or halfway
    mirror       the pictures may also have left and right swapped

Turns that look exactly the same count as one, so "aba -> aca" has two ways to
face and not four. Every match has the same chance of being chosen.

Two turns are the same only if both of their pictures are, and a ? (see below)
is part of its picture. So "a? -> b?" has four ways to face, and each gets its
own chance, though they all do the same thing.

"everywhere" finds its matches before it changes anything. If two want to write
to the same cell, luck decides, and the loser isn't made at all.

A patch has to fit inside the grid, unless you join its edges (see below). It
only matches if it would change something.

A rule can have several pairs of pictures, with a blank line between them. They
all work together, so this one swaps a and b:

    rule swap: everywhere
      a -> b

      b -> a


LEAVING CELLS ALONE

In a before picture, ? matches anything. In an after picture, ? leaves the cell
alone. Patches can share a cell that they leave alone, so this rule grows on
all four sides at once. With "o. -> oo", each o would grow on just one side.

    rule grow: everywhere, rotate
      o. -> ?o

A ? speaks only for its own patch, and another patch may still change that cell.
If an "everywhere" rule has both "ab -> x?" and "b -> y", it turns ab into xy.

To protect cells from every rule, lock them. Rules can still see a locked cell,
but a patch that would change one doesn't match.

    lock # E     ; locks the cells that start as # or E

    lock         ; or draw a picture as large as the grid, with x for a lock
      .....
      .....
      xx...
      .....


NAMES

A name is one character that stands for several. "let" gives one or more names:

    let G = o * %      ; one of these
    let W = not . ~    ; anything but these
    let X Y = any      ; two names, each for anything

In a before picture, a name matches any one of its characters. In an after
picture, it writes the character that it matched. So one pair can sink three
kinds of sand through air and water:

    grid
      o*%
      .~.
      ~~#

    let G = o * %
    let T = . ~

    repeat
      rule sink: everywhere
        G -> T
        T    G

It ends like this:

    .~.
    ~~%
    o*#

Each patch chooses afresh. A name that's twice in a before picture is the same
character both times, so XX matches aa but not ab. Different names may be the
same character or not, so XY matches both.

A name can only write what it matched, so one in an after picture has to be in
that pair's before picture too. It writes even if the character is already
there. Use ? to leave a cell alone.

Put spaces between the names, and between the characters. None of them can be ?,
and a name can't be =. Give each name once, and choose one that isn't in your
grid or in a list. "let" goes at the left edge, outside any group, and holds for
the whole program, even the lines above it.

Names turn with their pictures. Two turns count as one if they only differ by
trading names that have the same meaning. So "XY -> YX" has two ways to face,
but "GW -> WG" has four. A name never counts as a ? or as a plain character.

Locks and colors can use names too:

    lock G           ; locks the cells that start as o, * or %
    color yellow G   ; colors all three, unless a later line says otherwise


JOINING THE EDGES

A line that says just "wrap" joins the grid's edges. Its first column comes
after its last, and its top row comes under its bottom row. So what leaves one
side comes back on the other:

    grid
      ..o

    wrap

    rule walk: once
      o. -> .o

The o walks off the right side, and comes in on the left:

    Frame 1: walk
    o..   A.A
    A = walk (line 7), 1 patch

That's one patch, with its letters on both sides. A patch can run over any edge,
or over two at a corner, whichever way it faces. So can its ? cells and names.

Write "wrap" once, at the left edge, outside any group, with nothing indented
under it. It holds for the whole program, even the lines above it.

A patch never covers the same cell twice. So a picture never matches while it
faces a way that's wider or taller than the grid, counting its ? cells. It can
still match facing another way. One that's exactly as wide or as tall as the
grid can still run over the edge.


GROUPS

A program runs from top to bottom, and tries each rule one time. For anything
else, indent rules under a group. Groups can hold other groups.

    repeat       run these in order, again and again, until nothing matches
    repeat 10    the same, but at most 10 times
    first        run only the first of these that can change something
    random       run only one of these that can change something, by luck

"first" inside "repeat" means "do this while you can, and do that only when
you're stuck". That's how the maze example works.

A program may go on forever. Press Ctrl-C to stop it.


COLORS

"pictures step" can show red, green, yellow, blue, magenta and cyan:

    color blue o
    color green # ^


LUCK

Every random choice comes from a number called the seed. The same seed always
gives the same frames. It's 1 unless you choose another.

    pictures run rain.txt --seed 7     use other luck ("step" has this too)
    pictures run rain.txt --frames 2   stop at frame 2
    pictures run rain.txt --last       print only the last grid


THINGS TO TRY

    pictures example                   list the examples
    pictures example maze > maze.txt   save one, to run and to change

1. Give the maze a second mole. Do their tunnels ever meet?
2. Take "mirror" out of the sand. Which way does the heap lean?
3. Give the rain a rule that lets it run off the # sideways.
4. Draw a forest of ^ with one fire *, and make the fire spread and burn out.
5. Add a fifth kind of sand to the layers. Then make one kind float.
6. Add "wrap" to the rain. Does it ever stop?
