# Reviews

## 2027-01-07, at a9cfd7b

### Bugs, worst first

**1. A stick or a square loses its shape if a stall moves it by half a cell.**

    Bring 9 beans.
    Unroll a mat 20 wide and 20 tall.
    The nudge stall takes a stick:
      Give back 1 share as a stick, moved 1/2 right.
    Trade 9 beans for a red stick.
    Take it to the nudge stall, starting at 5, 15.
    Lay the change.

- Right: the same stick, 1 wide and 9 tall, in column 9 or 10. README.md says that this stall "only
  nudges, turns or recolors", and `moved 1/3 right` does keep the stick as it was.
- Seen: `draw --still` gives a stub 2 wide and 5 tall, in columns 9 and 10, with no warning.
- With `square` for `stick`, the 3 by 3 square becomes rows of 2, 3 and 4 beans. A square of 100
  beans, `moved 1/4 right` from 10, 10, becomes five rows of 9 on five rows of 11. A branch from
  halfway up the stick (`moved 1/2 ahead, turned 90 right`) is a stub too.

**2. A second order is silently dropped if it follows a dash or a bracket with no space.**

    Bring 9 beans.
    Unroll a mat 9 wide and 9 tall.
    Keep 1 bean back for the eye (lay it at 3, 3).

- Right: exit 1, "short of a line for each sentence", as for `the eye; lay it at 3, 3`. NOTES.md says
  that a line with two orders, or two numbers of beans, is a mistake, and that a name can't hold either.
- Seen: `count` exits with 0, and nothing is laid. The same goes for `Keep 2 beans back for the
  eyes—trade them for 2 black discs.` and `Keep 1 bean back for the eye (2 beans for the beak).`

**3. A replay can be 10,000 times the size that README.md gives.**

    Bring 1,000,000 beans.
    Unroll a mat 1000 wide and 1000 tall.
    Trade 10 beans for a red square.
    Lay it at 5, 5.

- Right: by README.md's "130 bytes for each hop, and 600 for each sentence", about 6 KB for these 30
  hops, or else an estimate that counts the pouch.
- Seen: `draw` writes 100 MB, which is 100 bytes for each bean brought, spent or not.

### For the owner to decide

- **A short errand can use up memory** (NOTES.md's second question). Sending 1,000 one-bean pieces
  around a one-line stall 50,000 times took 4.3 GB in 5 seconds, and a million times is allowed. `count`
  needs that much too, and so does `draw`, before it refuses for too many hops.
- **A replay under the hop limit may not play.** A disc of 333,333 beans is 999,999 hops and 147 MB.
  Chromium, with no GPU, took a minute to open it, and then about 12 seconds to draw one frame of a
  10-second replay. The turkey plays at about 14 frames a second.
- **`draw -o` replaces any file that begins with `<svg`,** as README.md says. It replaced a hand-made
  logo.svg without a word, and an errand that began `<svg brings 9 beens.`
- **An errand that's saved to the output's name during a `draw` is lost,** as README.md warns. I lost
  one that way, but the window is only about a second, even for that disc.
- **A diagonal stick grows a lump at its foot.** A thin stick of 45 beans, `turned 45 right`, is 3 wide
  there and 1 wide elsewhere, and reaches 2 cells behind its spot.
- **A one-bean ring lands just below its spot,** unlike any other shape. A row of them along the
  bottom of the mat draws nothing.

### What I tried, and found sound

- 3,000 random errands with stalls, sets and patterns, checked by a separate script. None crashed. The
  beans added up, each pixel named a `Lay` line, pairs covered mirrored cells, no bean jumped, and each
  replay ended in the still picture. Each sentence that the seller offered for a pattern, a set, a pair
  or rounds worked.
- The turkey in Chromium, from start to finish.
- Names with markup, control characters and other scripts, commas in numbers and spots, an empty
  errand, and a picture piped back in as an errand.
- Saving over an errand through links, `..`, a trailing slash and open descriptors. None was lost.
  Interrupting a save keeps the old picture, though it can leave a hidden temporary file.
- 400,000 sentences, 10,000 stalls, a stall of 20,000 lines, and a million beans split down to ones.
  Each took 3 seconds or so at most, and 50,000 kept names took 9.

## 2027-01-07, second review, at 9a08b3f

The code is as it was for the review above, so its bugs are still open.

### Bugs, worst first

**1. On a large mat, thin shapes vanish when the replay ends.**

    Bring 50 beans.
    Unroll a mat 1000 wide and 1000 tall.
    Trade 50 beans for a thin green stick.
    Lay it at 500, 500.

- Right: the replay ends with the stick on the mat, however faint. Rule 6 says that it "ends in my
  picture", and `--still` shows all 50 pixels in the same browser.
- Seen: in Chromium at 1920 by 1080, the beans land and can be seen until the replay ends, at 4.66
  seconds. Then the mat is bare. With reduced motion, it's bare from the start. At column 501, the
  stick stays.
- Of 100 one-wide sticks in a row on that mat, 14 vanish at 1920 by 1080, and 38 at 1366 by 768. On a
  mat 1920 wide and 1080 tall, 44 and 61 do.

**2. A second number of beans is silently dropped, unless it's directly before the word "beans".**

    Bring 100 beans.
    Unroll a mat 30 wide and 30 tall.
    Keep 1 bean back for the eye, and 4 more beans for the beak.
    Trade the rest for a red disc.
    Lay it at 15, 15.

- Right: exit 1, "short of a line for each sentence", as for `and 4 beans for the beak`. NOTES.md says
  that a line with two numbers of beans is a mistake.
- Seen: `count` exits with 0. One bean is kept, and the beak's 4 are spent on a disc of 99. The same
  goes for `and 4 for the beak`. `Xochitl saved 500 cacao beans and her grandfather brings 300 beans.`
  brings 300.
- This is like the earlier bug 2, but it needs no odd punctuation.

**3. The earlier bug 1 needs no `moved`: `at the tip` alone can turn a stick into a stub.** This is
the turkey's own leg stall, with one bean fewer.

    Bring 30 beans.
    Unroll a mat 30 wide and 30 tall.
    The leg stall takes a stick:
      Lay 4 shares as a stick.
      Lay 1 share as a stick, at the tip, turned 90 left.
      Lay 1 share as a stick, at the tip, turned 90 right.
    Trade 29 beans for an orange stick.
    Take it to the leg stall, starting at 15, 5, turned 180 left.

- Right: a foot of two toes, each a stick 4 long and 1 thick. That's what 28 beans give, and their toes
  have 4 beans too.
- Seen: `draw --still` gives a lump 3 wide and 2 tall, where the foot should be 7 wide and 1 tall.

### For the owner to decide

- **A one-line stall drops `thin` and `wide`,** unless its line repeats them. README.md says that it
  "only nudges, turns or recolors", but a thin leaf of 40 beans goes in 3 wide and 20 tall, and comes
  back 5 by 12. Any stall's line does this, and one line can't keep a mix of thin and wide change.
- **Any words before `bring` count as a name.** `// Bring 300 beans.` and `Xochitl forgot to bring 300
  beans.` both bring 300. So does `Xochitl and her grandfather each bring 300 beans.`, and not 600.
- **`Keep 1 bean back for her eye.` can't be followed by `her eye` or `the eye`.** The seller says that I
  have "the her eye".
- **`Lay it at 1,050.` means column 1, row 50,** by NOTES.md's rule for spots, so a forgotten row isn't
  noticed.
- **A one-bean piece's length depends on its shape.** Ten rounds of `moved 1 right` take a square 10
  cells, a disc 11, a triangle 13, a diamond 14 and a ring 15.
- **Small thin shapes can come apart.** A thin feather of 10 or 30 beans, `turned 30 right`, has a gap
  above its foot, and an upright one of 7 to 11 misses its spot by a cell.
- **Memory grows with every bean laid, even with no stall.** Covering a mat of 700 by 700 fifty times
  took 660 MB for `count`.
- **Each round takes a second to replay, even for one bean.** 360 rounds last over six minutes.

### What I tried, and found sound

- 1,200 random shapes, sizes and turns. Each covered the same cells at the far corner of the largest
  mat, turned the other way around, through a stall that changes nothing, moved there and back, and
  sent around a hexagon. Squares of 1 to 39 a side are square at each quarter turn.
- Frames in Chromium of a stall that lays on its own beans, white beans, change that misses the mat, a
  tiny mat and long names.
- Saving to a short file, a folder, a pipe, a dangling or looping link, and names that are very long or
  not UTF-8. A save that ran out of room kept the old picture, and two at once left one whole picture.
- Windows line endings, escape codes in the seller's replies, and characters that XML forbids.
- Exactly a million hops by way of a stall, a stall of 1,000 lines on a full pouch, and a fan with every
  number at its limit.
