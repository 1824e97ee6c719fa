# Reviews

## 2027-01-07, at a9cfd7b

### Bugs, worst first

**1. A stick or a square loses its shape if a stall moves it by half a cell.**

    Bring 9 beans.
    Unroll a mat 20 wide and 20 tall.
    The nudge stall takes a stick:
      Give back 1 share as a stick, moved 1/2 right.
    Trade 9 beans for a red stick.
    Take it to the nudge stall, starting at 5, 15.
    Lay the change.

- Right: the same stick, 1 wide and 9 tall, in column 9 or 10. README.md says that this stall "only
  nudges, turns or recolors", and `moved 1/3 right` does keep the stick as it was.
- Seen: `draw --still` gives a stub 2 wide and 5 tall, in columns 9 and 10, with no warning.
- With `square` for `stick`, the 3 by 3 square becomes rows of 2, 3 and 4 beans. A square of 100
  beans, `moved 1/4 right` from 10, 10, becomes five rows of 9 on five rows of 11. A branch from
  halfway up the stick (`moved 1/2 ahead, turned 90 right`) is a stub too.

**2. A second order is silently dropped if it follows a dash or a bracket with no space.**

    Bring 9 beans.
    Unroll a mat 9 wide and 9 tall.
    Keep 1 bean back for the eye (lay it at 3, 3).

- Right: exit 1, "short of a line for each sentence", as for `the eye; lay it at 3, 3`. NOTES.md says
  that a line with two orders, or two numbers of beans, is a mistake, and that a name can't hold either.
- Seen: `count` exits with 0, and nothing is laid. The same goes for `Keep 2 beans back for the
  eyes—trade them for 2 black discs.` and `Keep 1 bean back for the eye (2 beans for the beak).`

**3. A replay can be 10,000 times the size that README.md gives.**

    Bring 1,000,000 beans.
    Unroll a mat 1000 wide and 1000 tall.
    Trade 10 beans for a red square.
    Lay it at 5, 5.

- Right: by README.md's "130 bytes for each hop, and 600 for each sentence", about 6 KB for these 30
  hops, or else an estimate that counts the pouch.
- Seen: `draw` writes 100 MB, which is 100 bytes for each bean brought, spent or not.

### For the owner to decide

- **A short errand can use up memory** (NOTES.md's second question). Sending 1,000 one-bean pieces
  around a one-line stall 50,000 times took 4.3 GB in 5 seconds, and a million times is allowed. `count`
  needs that much too, and so does `draw`, before it refuses for too many hops.
- **A replay under the hop limit may not play.** A disc of 333,333 beans is 999,999 hops and 147 MB.
  Chromium, with no GPU, took a minute to open it, and then about 12 seconds to draw one frame of a
  10-second replay. The turkey plays at about 14 frames a second.
- **`draw -o` replaces any file that begins with `<svg`,** as README.md says. It replaced a hand-made
  logo.svg without a word, and an errand that began `<svg brings 9 beens.`
- **An errand that's saved to the output's name during a `draw` is lost,** as README.md warns. I lost
  one that way, but the window is only about a second, even for that disc.
- **A diagonal stick grows a lump at its foot.** A thin stick of 45 beans, `turned 45 right`, is 3 wide
  there and 1 wide elsewhere, and reaches 2 cells behind its spot.
- **A one-bean ring lands just below its spot,** unlike any other shape. A row of them along the
  bottom of the mat draws nothing.

### What I tried, and found sound

- 3,000 random errands with stalls, sets and patterns, checked by a separate script. None crashed. The
  beans added up, each pixel named a `Lay` line, pairs covered mirrored cells, no bean jumped, and each
  replay ended in the still picture. Each sentence that the seller offered for a pattern, a set, a pair
  or rounds worked.
- The turkey in Chromium, from start to finish.
- Names with markup, control characters and other scripts, commas in numbers and spots, an empty
  errand, and a picture piped back in as an errand.
- Saving over an errand through links, `..`, a trailing slash and open descriptors. None was lost.
  Interrupting a save keeps the old picture, though it can leave a hidden temporary file.
- 400,000 sentences, 10,000 stalls, a stall of 20,000 lines, and a million beans split down to ones.
  Each took 3 seconds or so at most, and 50,000 kept names took 9.
