# Beans for a Turkey

Beans for a Turkey is a drawing language in which every pixel starts as a cacao bean. A program is an
errand through the market of Tlatelolco: you bring a pouch of beans, trade them for colors and shapes,
and lay those on a mat. The `beans` command draws an errand as an eight-color SVG that replays it,
with every bean hopping from the pouch through its trades into place.

Tlatelolco, in what is now Mexico City, held the great market of the Mexica, where cacao served as
money. **The prices here are invented,** as are the stalls and the people.

## A first errand

This errand buys one red feather, and has a stall split it into a fan of smaller ones. Paste it into a
shell in this folder, to save it as fan.beans:

```sh
cat > fan.beans <<'END'
Bring 900 beans.
Unroll a mat 61 wide and 56 tall.

The fan stall takes a feather:
  Lay 2 shares as a feather.
  Give back 1 share as a feather of the next color, at the tip, turned 40 left.
  Give back 1 share as a feather of the next color, at the tip, turned 40 right.
  Give back 1 share as a feather of the next color, at the tip.

Trade 500 beans for a red feather.
Take it to the fan stall, starting at 31, 55.
Send the change around again until nothing is left to split.
Lay the change.
END
```

Then build the program and draw the errand. The build can take minutes, since it proves and tests
the program too.

```sh
stet release -o out/beans
out/beans draw fan.beans -o out/fan.svg
```

Open out/fan.svg in a browser to watch the replay. When it's over, point at a pixel to see the line
that placed it.

If you make a mistake, the seller says what you're short of. Change the 500 to 950, and you get this:

    Line 10: Trade 950 beans for a red feather.
    The seller says, "No hurry, friend. You are short of 50 beans. That takes 950, and you have 900 loose."

## The commands

```sh
out/beans draw examples/turkey.beans -o out/turkey.svg
out/beans draw examples/dahlia.beans --still -o out/dahlia.svg
out/beans why examples/turkey.beans 54 38
out/beans count examples/cacao-tree.beans
out/beans prices
```

The turkey is the main example. Xochitl and her grandfather turn their savings into it, and keep one
bean back for its eye. Its replay takes about a minute.

- `draw` prints the replay, or saves it with `-o`. With `--still` it draws only the finished mat.
- `why` names the line that placed the pixel at a column and row, and the trades on its way.
- `count` shows what's in the pouch and on the mat as the errand goes on. It has a row for each
  sentence that keeps, trades, lays or puts back, and one for each round at a stall. So it has none for
  an `until nothing is left to split` that makes no round.
- `prices` lists what the market sells.

An errand named `-` is read from standard input. The exit code is 1 for a mistake in the errand, 2
for a wrong command line, an unreadable errand or a refusal to draw, and 3 if the output couldn't be
saved.

## The language

Write one sentence on each line. Capitals, commas between words, indentation and the final period
don't matter, and `#` begins a comment. Numbers are whole, from 1 to 1,000,000, and one to ten may be
spelled out. Beans and the mat come first. Columns and rows count from 1 at the top left.

| Sentence | What it does |
|-|-|
| `Bring 500 beans.` or `Xochitl brings 500 beans.` | It adds to the pouch, which holds a million. |
| `Unroll a blue mat 40 wide and 30 tall.` | It sets the picture's size. With no color, the mat is white. |
| `Keep 1 bean back for the eye.` | It sets beans aside under a name, so that they aren't spent. |
| `Trade 50 beans for a red disc.` | It buys a shape of exactly 50 pixels. You can also pay with `the rest`, `the eye` or `it`. |
| `Trade 47 beans for 5 red squares.` | It buys a [set](#sets), to lay in a pattern. |
| `Lay the disc at 20, 15.` | It puts the disc on the mat. You can add `turned 30 left` or `right`, in degrees. |
| `Put the disc back.` | It turns the disc into loose beans again. |
| `Take the feather to the fan stall, starting at 20, 15.` | It has the [stall](#stalls) share the feather out. This can be `turned` too. |
| `Send the change around again.` | It takes the change to the same stall. You can add `3 times` or `until nothing is left to split`. |
| `Take the change to the leaf stall.` | It takes the change to another stall. |
| `Trade the change for green leaves.` | It gives each piece a new color and shape. |
| `Lay the change.` or `Put the change back.` | It lays each piece where its stall said, or loosens it. |

The colors are brown, red, orange, yellow, green, blue, black and white. A disc, an egg, a ring, a
square and a diamond are laid by their middle. A triangle, a feather, a leaf and a stick are laid by
their foot, and point up. `thin` or `wide` can go before the color.

`it` is the newest thing that you traded for or kept back, and still have, but never the change. `them`
is another word for `it`. Ask for kept beans by their name, except straight after their `Keep`.

The spots that you write have to be on the mat, but a shape may hang over its edge, and a fan or a
stall may send pieces anywhere. A bean that misses the mat, or that another lands on, goes back to the
pouch loose, and can be spent again.

### Stalls

A stall begins with `The fan stall takes a feather:`, and has one or more lines that each start with
`Lay 2 shares as a …` or `Give back 1 share as a …`. It divides a piece's beans by those shares,
rounding down, and returns any odd beans loose. What it gives back is *change*. A piece that's the
wrong shape, or too small to give every line a bean, stays as change. With two lines or more, every
share is smaller than the piece it came from, so the change always runs out of things to split.

A share has the shape that its line names, and is `thin` or `wide` only if that line says so. It has
the piece's color, spot and direction, unless the line changes them, in this order:
- It can name a color, as in `a red feather`, or `a feather of the next color`. That goes red, orange,
  yellow, green, blue and back to red. Brown leads to red, and black and white swap.
- It can go `at the tip` of the first shape that the lines above laid, or else of the piece itself.
- It can have any number of `turned 30 left` or `right`, and `moved 1/4 ahead`, `back`, `left` or
  `right`. A move is measured in lengths of the piece that the stall took.

A stall with one line is for nudging, turning or recoloring. Its line gets all of a piece's beans,
however many shares it names, so none are odd and even one is enough. Even here, a thin or wide piece
comes back plain unless the line says `thin` or `wide`. This errand makes three leaves droop:

    Bring 90 beans.
    Unroll a mat 61 wide and 30 tall.

    The droop stall takes a leaf:
      Give back 1 share as a leaf of the next color, turned 40 right.

    Trade 90 beans for 3 red leaves.
    Take them to the droop stall, in a row from 6, 10 to 46, 10.
    Send the change around again 2 times.
    Lay the change.

The droop stall gives back the shape that it takes, so it never runs out of leaves. If you send it
any `until nothing is left to split`, the seller asks for a number of rounds.

### Sets

`Trade 47 beans for 5 red squares.` buys a *set*, which is one good of five equal pieces. You pay all
47, each piece gets 9, and the 2 odd beans come back loose. You can pay with anything but the change,
and need a bean for each piece. A count of 1 buys an ordinary good.

This set is `the squares`, and never `the square`. It's traded or put back whole, and is laid in a
pattern, which may end with `turned`:

    Lay them in a row from 3, 3 to 27, 3.
    Lay them in a fan, 24 degrees apart, 5 cells out, at 20, 20.
    Lay them mirrored at 6, 5, turned 30 left.

- **A row** has its first piece at one spot, its last at the other, and the rest evenly between, all
  turned alike. It may slant, so one-bean pieces draw a line.
- **A fan** points its pieces that many degrees apart, clockwise from first to last, centered on
  straight up or on its `turned`. Each piece stands that many cells out in its own direction, or on
  the written spot if you leave out `5 cells out`.
- **`mirrored`** takes a set of two. The first goes as written, and the second is its mirror image,
  cell for cell, across the mat's middle. On a mat 20 wide, column 6 answers to 15.

Pieces are laid in order, with later ones on top.

A pattern can replace `starting at`, as in `Take them to the wing stall, mirrored at 6, 5.` The stall
splits each piece separately, in one round. Whatever comes from a mirror image stays a mirror image,
through every later round, stall and trade of the change. The change itself takes no pattern, since
its pieces have their spots already.

If you're short of a pattern for a set, a set for a pattern, or a pair to mirror, the seller offers a
sentence that would work. examples/butterfly.beans uses all three patterns, and takes its wings
through a stall.

## Limits and rare cases

You won't need these rules for most errands. NOTES.md has a few more.

### Names

If `it` would mean beans that were kept back and never traded, it only works in the sentence straight
after their own `Keep`, not counting blank lines, comments and descriptions of stalls. Later it's a
mistake, and the seller asks for their name. Once traded, they're a good like any other.

A line with a second order, or a second number of beans, leaves you "short of a line for each
sentence". In looking for those, any punctuation separates words, except a number's own commas. A
number in the name of a person, a stall or kept beans is a number of beans if `bean`, `beans` or `for`
comes anywhere after it in that name. So `Keep 1 bean back for the eye, and 4 for the beak.` is a
mistake, but "the two eyes" and "her two brothers" are names. A stall's name may hold one number of
beans, as "the two for one stall" does, since its sentences have none of their own.

`why` and `count` print a space for each tab in a sentence, and a replacement character for any other
control character.

### Exactly where a shape lands

In a row or a fan, a piece's column and row round to the nearest cell, and halves go away from the
first spot written. In a fan, half a degree rounds away from the center.

A stall can leave a piece between cells. A stick or a square that's laid pointing straight up, down,
left or right still has the outline that you'd get by laying it yourself. Its column and row round to
the nearest cell, and halves go away from the cell where its good, or its piece of a set, started.
Once it's laid, its tip goes with it, so sticks still join. A stall rounds nothing else, and change
keeps its exact spot until it's laid.

A square's tip is half its length ahead of its spot, and half a cell more. But if it points straight
up, down, left or right, and its length rounds to an even number of cells, the square lies half a cell
back, so its tip is just half its length ahead. That goes for thin and wide squares, and for one that
a stall takes and doesn't lay. A square of 16 beans at 10, 15 covers rows 14 to 17, and its tip is
10, 13. So a stick at the tip of a straight square that the stall has laid touches it, by a side or a
corner, and covers none of it. The exceptions are plain squares of 512 and 104,448 beans that point
down. They have a few stray cells past their front edge, which a very wide stick can cover.

A one-bean ring lands where a one-bean disc would, however it's turned.

### Long errands and large replays

The stalls of one errand may split 2,000,000 pieces in all, counting a piece again in each round that
splits it. The sentence that would go over is a mistake, in every command, and you're "short of time
at the market". Any other mistake in that sentence comes first. Each split is remembered, and reaching
the limit can take up to 1 GB.

A replay has at most 1,000,000 hops. A bean makes two when it's traded or goes to a stall, in each
round, and one when it's kept back, laid, put back or landed on. So trading 10 beans for a square is
20 hops, and laying it on an empty mat is 10 more. A set's odd beans go to the seller too, so trading
47 beans for 5 squares is 94 hops. Over the limit, `draw` refuses and offers `--still`, which has no
such limit, and nor do `why` and `count`.

A replay takes about 130 bytes for each hop, 600 for each sentence or round, and 100 for each bean
that you brought, spent or not. The turkey is under 6 MB, but a full pouch writes about 100 MB even
with 30 hops.

On mats up to 1920 by 1080, in windows from 1366 by 768, even a stick that's one pixel wide shows when
the replay ends, however faintly. For that, the replay of a mat that's over 580 wide or 480 tall lets
the browser blend its pixels, though the file keeps to its eight colors. Smaller mats, and `--still`,
have sharp pixels.

### Saving

`draw` only replaces a file that's empty, or is a picture and so begins with `<svg`. It refuses to
save over any other, such as an errand, even one with a mistake in it. That doesn't apply to devices,
or to the shell's own `>` and `>>`.

A refused `draw` prints no picture and changes no file. It reports a mistake in the errand first,
then a file that it can't replace, and then too many hops.

## What's proved, and what's tested

`stet prove --thorough` checks the proofs, and `stet test --thorough --scripts` runs the tests. A proof
holds for every errand, while a test only tries some. The proofs leave out the same things for each
rule below, so these are only tested:
- Sentences, numbers and line numbers are read rightly.
- A piece has the right spot, color and shape, and so covers the right cells.
- A stall splits the right pieces, and makes the right number of rounds.
- The SVG and the reports show what happened.
- The program doesn't crash.

**Beans add up.** It's proved that after each bean moves, and in the count after each sentence or
round, the beans on the mat and in the pouch add up to what the errand brought. It's also proved that
a stall never shares out more than it took.

**Errands finish.** It's proved that reading and running an errand comes to an end, and so does
working out the replay, `--still`, `why` and `count`. That doesn't say how soon, rule out running out
of memory, or cover waiting for a file or a pipe.

**Stalls split at most 2,000,000 pieces.** It's proved that no errand splits more, and that you're
only short of time once every split that's allowed has been made. It's only tested that each command
allows all 2,000,000, and that other mistakes come first.

**A one-line stall keeps a piece whole.** It's proved that its share has as many beans as the piece
that it took, and so does any change that it gives back. It's also proved that once you've visited a
stall and have change, `until nothing is left to split` is refused only for lack of time, or if it
would never end: the stall's one line gives back the shape that it takes, and you have a piece of that
shape. Then you're always asked for a number of rounds. It's only tested that the stall takes even a
one-bean piece.

**A pixel names its line.** It's proved that a pixel that a sentence lays names that sentence's line,
and that one that a stall lays names the `Lay` line whose share its bean came from, in the stall that
you went to. It's also proved that a shape lands on top of what was there. The trades that `why` lists
are only tested.

**Kept beans stay kept.** It's proved that kept beans are all there at the end, unless a later sentence
names them or the very next one says `it`. It's also proved that they, and any other good, stay whole
until a sentence picks them, and that a sentence only picks the newest that fits its words. It's only
tested that `it` does work straight after `Keep`, and what the seller says if you use it later.

**A bean buys a pixel.** It's proved that if you keep or trade a number of beans, exactly that many are
taken, less a set's odd beans, and that you're refused if you have too few loose, or offer too few for
the set, and never otherwise. It's also proved that no shape covers a cell twice. Every run checks that
a shape has as many cells as beans, and that no good or piece gives up a bean that it doesn't have.
How much `the rest`, a good or the change buys is only tested.

**A set shares evenly.** It's proved that whatever you pay for a set, each bean is in it or back loose,
and that when it's put in a pattern, its pieces have equal beans and none are left over.

**A pair is mirrored.** It's proved that the second piece of a `mirrored` pair is marked as a mirror
image, and no other piece of a set is. It's also proved that the change that a stall gives back keeps
its piece's mark, and that a marked piece is laid reflected across the mat's middle. It's only tested
that the two halves of the finished picture match, in cells and colors.

**The seller names the mistake.** It's proved that a mistake in trading names the line of the sentence
that was being carried out, and that it has both numbers right if you asked for more beans than are
loose. Mistakes in wording and the seller's words are only tested, and so is the rule that nothing is
drawn.

**The replay follows each bean.** It's proved that a bean that sets out from the pouch hops by way of
its sentence's stall, or of the seller for a trade, and otherwise goes straight. Which beans set out,
where they land and in what color are only tested, and so is the rule that the replay ends in your
picture.

**A replay has at most a million hops.** It's proved that no more than that are made for the SVG. It's
only tested that each is written just once, and that an errand with a million or fewer isn't refused.

**Saving spares errands.** It's proved that `draw` never saves to a file that hasn't passed its check.
It's only tested which files pass, and that a refused `draw` changes none. The check comes before the
drawing, so it doesn't see what another program saves there meanwhile.

The tests in src/agreement.tests compare the program with a slow, plain market (src/model.tests), which
shares only its grammar and its outlines. They do that for the examples, for every pair of 29
sentences, and for generated errands, short and long. For the same errands, a viewer
(src/viewer.tests) plays the written SVG. It checks the eight colors, each subtitle and count, each
pixel's line, that no bean jumps, and that the bean which ends up as a pixel went through that pixel's
trades, by the booths with the right signs. On generated mats, it checks that no sharp pixel is smaller
than a dot of the screen. Straight sticks and squares that a stall has moved are compared with ones
that are laid by hand, and a stick at a straight square's tip is checked to touch it and cover none
of it.

Scripts play the examples with a separate XML parser, run a pouch of a million beans, a set of a
million pieces, a million rounds and two million splits, draw exactly a million hops, and try to save
over errands through links and pipes. No test uses a real browser.

## Finding your way in the code

An errand goes through these files in src/, and most have their tests beside them.
1. grammar.stet reads the text, with sentence.stet for words, numeral.stet for numbers and run_on.stet
   for the rule of one sentence to a line.
2. market.stet and its parts in market/ carry out the sentences. Only ledger.stet moves a bean, and
   seller.stet words the mistakes.
3. layout.stet and stall.stet give a piece its spot, and outline.stet finds its cells, with
   straight.stet for straight sticks and squares.
4. film.stet, stage.stet and replay.stet draw the replay, still.stet draws the finished mat, and
   report.stet answers in words.

src/model.tests, src/viewer.tests, test/watch.py, `nearest` in src/straight.tests and the spec functions
look like the code that they check. Keep them apart from it, or one slip would change both.
