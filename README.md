# Beans for a Turkey

A drawing language in which every pixel starts as a cacao bean. A program is an errand through the
market of Tlatelolco: you bring a pouch of beans, trade them for colors and shapes, and lay those on
a mat. The result is an eight-color SVG that replays the errand, with every bean hopping from the
pouch through its trades into place.

Tlatelolco, in what is now Mexico City, held the great market of the Mexica, where cacao served as
money. **The prices here are invented,** as are the stalls and the people.

## Run it

    stet release -o out/beans
    out/beans draw examples/turkey.beans -o out/turkey.svg
    out/beans draw examples/dahlia.beans --still -o out/dahlia.svg
    out/beans draw examples/butterfly.beans -o out/butterfly.svg
    out/beans why examples/turkey.beans 54 38
    out/beans count examples/cacao-tree.beans
    out/beans prices

Open out/turkey.svg in a browser to watch Xochitl and her grandfather turn their savings into a
turkey, which takes about a minute. When it's over, point at a pixel to see the line that placed it.

- `draw` prints or saves the replay. With `--still` it draws only the finished mat. A replay takes
  about 130 bytes for each hop, and 600 for each sentence or round (the turkey is under 6 MB).
- `why` names the line that placed the pixel at a column and row, and the trades on its way.
- `count` shows what's in the pouch and on the mat after each sentence.

On mats up to 1920 by 1080, in windows from 1366 by 768, even a stick that's one pixel wide shows when
the replay ends, however faintly. For that, the replay of a mat that's over 580 wide or 480 tall lets
the browser blend its pixels, though the file keeps to its eight colors. Smaller mats, and `--still`,
have sharp pixels.

`why` and `count` print a space for each tab in a sentence, and a replacement character for any other
control character.

`draw` only replaces a file that's empty, or is a picture and so begins with `<svg`. It refuses to
save over any other, such as an errand, even one with a mistake in it. That doesn't apply to devices,
or to the shell's own `>` and `>>`.

A replay has at most 1,000,000 hops. A bean makes two when it's traded or goes to a stall, in each
round, and one when it's kept back, laid, put back or landed on. So trading 10 beans for a square is
20 hops, and laying it on an empty mat is 10 more. Over the limit, `draw` refuses and offers `--still`,
which has no such limit, and nor do `why` and `count`.

A refused `draw` prints no picture and changes no file. It reports a mistake in the errand first,
then a file that it can't replace, and then too many hops.

An errand named `-` is read from standard input. The exit code is 1 for a mistake in the errand, 2
for a wrong command line, an unreadable errand or a refusal to draw, and 3 if the output couldn't be
saved.

## A first errand

    Bring 900 beans.
    Unroll a mat 61 wide and 56 tall.

    The fan stall takes a feather:
      Lay 2 shares as a feather.
      Give back 1 share as a feather of the next color, at the tip, turned 40 left.
      Give back 1 share as a feather of the next color, at the tip, turned 40 right.
      Give back 1 share as a feather of the next color, at the tip.

    Trade 500 beans for a red feather.
    Take it to the fan stall, starting at 31, 55.
    Send the change around again until nothing is left to split.
    Lay the change.

Ask for 950 beans' worth, and you get:

    Line 10: Trade 950 beans for a red feather.
    The seller says, "No hurry, friend. You are short of 50 beans. That takes 950, and you have 900 loose."

## The language

Write one sentence on each line. Capitals, commas between words, indentation and the final period
don't matter, and `#` begins a comment. Numbers are whole, from 1 to 1,000,000, and one to ten may be
spelled out. Beans and the mat come first. Columns and rows count from 1 at the top left.

| Sentence | What it does |
|-|-|
| `Bring 500 beans.` or `Xochitl brings 500 beans.` | Adds to the pouch, which holds a million. |
| `Unroll a blue mat 40 wide and 30 tall.` | Sets the picture's size. With no color, it's white. |
| `Keep 1 bean back for the eye.` | Sets beans aside under a name, so that they aren't spent. |
| `Trade 50 beans for a red disc.` | Buys a shape of exactly 50 pixels. You can also pay with `the rest`, `the eye` or `it`. |
| `Trade 47 beans for 5 red squares.` | Buys a set, to lay in a pattern. See [Sets](#sets). |
| `Lay the disc at 20, 15.` | Puts it on the mat. You can add `turned 30 left` or `right`, in degrees. |
| `Put the disc back.` | Turns it into loose beans again. |
| `Take the feather to the fan stall, starting at 20, 15.` | Has the stall share it out. This can be `turned` too. |
| `Send the change around again.` | Takes the change to the same stall. You can add `3 times` or `until nothing is left to split`. |
| `Take the change to the leaf stall.` | Takes it to another stall. |
| `Trade the change for green leaves.` | Gives each piece a new color and shape. |
| `Lay the change.` or `Put the change back.` | Lays each piece where its stall said, or loosens it. |

`it` is the newest thing that you traded for or kept back, and still have, but never the change. If
that's beans that were kept back and never traded, `it` only works in the sentence straight after
their own `Keep`, not counting blank lines, comments and descriptions of stalls. Later it's a mistake,
and the seller asks for their name. Once traded, they're a good like any other. `them` is another
word for `it`.

A line with a second order, or a second number of beans, leaves you "short of a line for each
sentence". In looking for those, any punctuation separates words, except a number's own commas. A
number in the name of a person, a stall or kept beans is a number of beans if `bean`, `beans` or `for`
comes anywhere after it in that name. So `Keep 1 bean back for the eye, and 4 for the beak.` is a
mistake, but "the two eyes" and "her two brothers" are names. A stall's name may hold one number of
beans, as "the two for one stall" does, since its sentences have none of their own.

A bean that misses the mat, or that another lands on, goes back to the pouch loose.

**Colors** are brown, red, orange, yellow, green, blue, black and white. **Shapes** are disc, egg,
ring, square and diamond, which are laid by their middle, and triangle, feather, leaf and stick,
which are laid by their foot and point up. `thin` or `wide` can go before the color. A one-bean ring
lands where a one-bean disc would, however it's turned.

**A stall** begins with `The fan stall takes a feather:`, and has one or more lines that each start
with `Lay 2 shares as a …` or `Give back 1 share as a …`. It divides a piece's beans by those shares,
rounding down, and returns any odd beans loose. What it gives back is *change*. A piece that's the
wrong shape, or too small to give every line a bean, stays as change. With two lines or more, every
share is smaller than the piece it came from, so the change always runs out of things to split.

A share has the piece's color, spot and direction, unless its line says otherwise, in this order:
- A color, as in `a red feather`, or `a feather of the next color`. That goes red, orange, yellow,
  green, blue and back to red. Brown leads to red, and black and white swap.
- `at the tip`, of the first shape that the lines above laid, or else of the piece itself.
- Any number of `turned 30 left` or `right`, and `moved 1/4 ahead`, `back`, `left` or `right`. A move
  is measured in lengths of the piece that the stall took.

A stall can leave a piece between cells. A stick or a square that's laid pointing straight up, down,
left or right still has the outline that you'd get by laying it yourself. Its column and row round to
the nearest cell, and halves go away from the cell where its good, or its piece of a set, started.
Once it's laid, its tip goes with it, so sticks still join. A stall rounds nothing else, and change
keeps its exact spot until it's laid.

**A square's tip** is half its length ahead of its spot, and half a cell more. But if it points
straight up, down, left or right, and its length rounds to an even number of cells, the square lies
half a cell back, so its tip is just half its length ahead. That goes for thin and wide squares, and
for one that a stall takes and doesn't lay. A square of 16 beans at 10, 15 covers rows 14 to 17, and
its tip is 10, 13. So a stick at the tip of a straight square that the stall has laid touches it, by
a side or a corner, and covers none of it. The exceptions are plain squares of 512 and 104,448 beans
that point down. They have a few stray cells past their front edge, which a very wide stick can cover.

**A one-line stall** only nudges, turns or recolors. Its line gets all of a piece's beans, however
many shares it names, so none are odd and even one is enough. This makes three leaves droop:

    Bring 90 beans.
    Unroll a mat 61 wide and 30 tall.

    The droop stall takes a leaf:
      Give back 1 share as a leaf of the next color, turned 40 right.

    Trade 90 beans for 3 red leaves.
    Take them to the droop stall, in a row from 6, 10 to 46, 10.
    Send the change around again 2 times.
    Lay the change.

The droop stall gives back the shape that it takes, so it never runs out of leaves. If you send it
any `until nothing is left to split`, the seller asks for a number of rounds.

**The stalls of one errand may split 2,000,000 pieces in all,** counting a piece again in each round
that splits it. The sentence that would go over is a mistake, in every command, and you're "short of
time at the market". Any other mistake in that sentence comes first. Each split is remembered, and
reaching the limit can take up to 1 GB.

## Sets

`Trade 47 beans for 5 red squares.` buys a *set*, which is one good of five equal pieces. You pay all
47, each piece gets 9, and the 2 odd beans come back loose. They go to the seller too, so the trade
is 94 hops. You can pay with anything but the change, and need a bean for each piece. A count of 1
buys an ordinary good.

This set is `the squares`, and never `the square`. It's traded or put back whole, and is laid in a
pattern, which may end with `turned`:

    Lay them in a row from 3, 3 to 27, 3.
    Lay them in a fan, 24 degrees apart, 5 cells out, at 20, 20.
    Lay them mirrored at 6, 5, turned 30 left.

- **A row** has its first piece at one spot, its last at the other, and the rest evenly between, all
  turned alike. It may slant, so one-bean pieces draw a line.
- **A fan** points its pieces that many degrees apart, clockwise from first to last, centered on
  straight up or on its `turned`. Half a degree rounds away from that center. Each piece stands that
  many cells out in its own direction, or on the written spot if you leave out `5 cells out`.
- **`mirrored`** takes a set of two. The first goes as written, and the second is its mirror image,
  cell for cell, across the mat's middle. On a mat 20 wide, column 6 answers to 15.

In a row or a fan, a piece's column and row round to the nearest cell, and halves go away from the
first spot written. Pieces are laid in order, with later ones on top. Only the written spots have to
be on the mat.

A pattern can replace `starting at`, as in `Take them to the wing stall, mirrored at 6, 5.` The stall
splits each piece separately, in one round. Whatever comes from a mirror image stays a mirror image,
through every later round, stall and trade of the change. The change itself takes no pattern, since
its pieces have their spots already.

If you're short of a pattern for a set, a set for a pattern, or a pair to mirror, the seller offers a
sentence that would work. examples/butterfly.beans uses all three patterns, and takes its wings
through a stall.

## What's proved, and what's tested

The proofs hold for every errand, but they leave out the same things for each rule below. These are
only tested:
- That sentences, numbers and line numbers are read rightly.
- Where a piece goes, its color and shape, and so which cells it covers.
- Which pieces a stall splits, and how many rounds it makes.
- That the SVG and the reports show what happened.
- That there are no crashes.

**Beans add up.** Proved: after each bean moves, and in the count after each sentence, the beans on
the mat and in the pouch add up to what the errand brought. A stall never shares out more than it took.

**Errands finish.** Proved: reading and running an errand comes to an end, and so does working out
the replay, `--still`, `why` and `count`. That doesn't say how soon, rule out running out of memory,
or cover waiting for a file or a pipe.

**Stalls split at most 2,000,000 pieces.** Proved: no errand splits more, and you're only short of
time once every split that's allowed has been made. That each command allows all 2,000,000, and that
other mistakes come first, are only tested.

**A one-line stall keeps a piece whole.** Proved: its share has as many beans as the piece that it
took, and so does any change that it gives back. Once you've visited a stall and have change, `until
nothing is left to split` is refused only for lack of time, or if it would never end: the stall's one
line gives back the shape that it takes, and you have a piece of that shape. Then you're always asked
for a number of rounds. That the stall takes even a one-bean piece is only tested.

**A pixel names its line.** Proved: a pixel that a sentence lays names that sentence's line. One that
a stall lays names the `Lay` line whose share its bean came from, in the stall that you went to. A
shape always lands on top of what was there. The trades that `why` lists are only tested.

**Kept beans stay kept.** Proved: kept beans are all there at the end, unless a later sentence names
them or the very next one says `it`. They, and any other good, stay whole until a sentence picks them,
and a sentence only picks the newest that fits its words. That `it` does work straight after `Keep`,
and what the seller says if you use it later, are only tested.

**A bean buys a pixel.** Proved: if you keep or trade a number of beans, exactly that many are taken,
less a set's odd beans. You're refused if you have too few loose, or offer too few for the set, and
never otherwise. No shape covers a cell twice. Checked on every run: a shape has as many cells as
beans, and no good or piece gives up a bean that it doesn't have. How much `the rest`, a good or the
change buys is only tested.

**A set shares evenly.** Proved: whatever you pay for a set, each bean is in it or back loose. When
it's put in a pattern, its pieces have equal beans, and none are left over.

**A pair is mirrored.** Proved: the second piece of a `mirrored` pair is marked as a mirror image, and
no other piece of a set is. The change that a stall gives back keeps its piece's mark, and a marked
piece is laid reflected across the mat's middle. That the two halves of the finished picture match,
in cells and colors, is only tested.

**The seller names the mistake.** Proved: a mistake in trading names the line of the sentence that was
being carried out. If you asked for more beans than are loose, it has both numbers right. Mistakes in
wording, the seller's words, and that nothing is drawn are only tested.

**The replay follows each bean.** Proved: a bean that sets out from the pouch hops by way of its
sentence's stall, or of the seller for a trade, and otherwise goes straight. Which beans set out,
where they land and in what color are only tested, and so is the rule that the replay ends in your
picture.

**A replay has at most a million hops.** Proved: no more than that are made for the SVG. That each is
written just once, and that an errand with a million or fewer isn't refused, are only tested.

**Saving spares errands.** Proved: `draw` never saves to a file that hasn't passed its check. Which
files pass, and that a refused `draw` changes none, are only tested. The check comes before the
drawing, so it doesn't see what another program saves there meanwhile.

The tests compare the program with a slow, plain market (src/model.tests), which shares only its
grammar and its outlines. They do that for the examples, for every pair of 29 sentences, and for
generated errands, short and long. For the same errands, a viewer (src/viewer.tests) plays the written
SVG. It checks the eight colors, each subtitle and count, each pixel's line, that no bean jumps, and
that the bean which ends up as a pixel went through that pixel's trades, by the booths with the right
signs. On generated mats, it checks that no sharp pixel is smaller than a dot of the screen. Straight
sticks and squares that a stall has moved are compared with ones that are laid by hand, and a stick at
a straight square's tip is checked to touch it and cover none of it.

Scripts play the examples with a separate XML parser, run a pouch of a million beans, a set of a
million pieces, a million rounds and two million splits, draw exactly a million hops, and try to save
over errands through links and pipes. No test uses a real browser.
