# Notes

## Rules that must always hold
1. The beans on the mat and in my pouch always add up to what I brought.
2. My errand always finishes, whatever stalls I make up, and they never split more than 2,000,000
   pieces in all.
3. Every pixel can name the line that placed it.
4. I get a pixel for each bean that I pay, and can't spend beans that I don't have. If I buy a set,
   its pieces have equal beans, and every bean that I paid is in a piece or back loose.
5. Beans that I keep back can't be spent, and stay kept, until I name them, or say `it` or `them` in
   the very next sentence.
6. If I make a mistake, the seller tells me the line and what I'm short of, and nothing is drawn.
7. Saving a picture never destroys an errand, and a refused `draw` changes no file.
8. The replay shows each of my beans going through its trades, and ends in my picture, in eight colors.
9. No replay has more than a million hops.
10. A mirrored pair covers exactly mirrored cells, whatever its shape and whichever stalls it visits.
    Its colors mirror too, except where its halves overlap.
11. A one-line stall's share has every bean of the piece that it took.
12. A stick or square that points straight up, down, left or right has the same outline wherever a
    stall puts it.
13. When a stall lays a square that points straight up, down, left or right, a stick that's laid `at
    the tip`, with no turn or move, touches it by a side or a corner, and covers none of it. The only
    exceptions are plain squares of 512 and 104,448 beans that point down. They have 2 and 45 stray
    cells past their front edge, and a wide stick covers some once it has 1,089 or 219,961 beans.

## Other rules

### Goods and names
- Goods that aren't yet laid count as in the pouch. If they never are, the finished picture shows
  them as plain beans.
- If two goods have the same name, a sentence means the newer one. Trading a good renames it for its
  new shape.
- Beans that were kept back, and never traded, are laid or taken to a stall as a brown disc. Their
  name can't begin with the word "change" or "rest", which have their own meanings. It's read whole,
  even if it ends like a pattern. After `Keep 1 bean back for the discs mirrored.`, `Lay the discs
  mirrored at 5, 5.` means that bean, spent or not.
- A name can't hold an order, as "take a number", "give-a-way" or "keep them safe" would, since its
  line has one already. Symbols such as `+` and `→` count as punctuation. "2 500 beans" is one number
  of beans in a name, as it is after `Bring`.

### Spots
- A spot written as `100,200` is column 100, row 200. If a column or row has a comma of its own, a
  space has to come between them, as in `1,200, 50`.
- When a stick or square is rounded, a spot within a ten-millionth of a cell of a half counts as one.

### Stalls and change
- A stall may be described before or after it's visited. With no lines, it leaves me "short of 1 line
  of shares".
- There's one pile of change, from all stalls, and it stays until it's laid or put back. It's laid
  in the order that it was set aside, and a stall sets aside what it can't split before the rest.
- A visit to a stall, or a number of rounds, is a mistake if nothing at all can be split. Later rounds
  just stop early.
- A one-line stall counts as splitting any piece of its shape. So if it lays its share, or gives back
  another shape, "until nothing is left to split" makes one round at most.

### Mistakes
- Only the first mistake is reported, and a mistake in wording comes before one in trading. If a
  stall has no lines and the next line is wrong too, that line is reported, since it may be a
  misspelled share. If both ends of a row are off the mat, the first is reported. If I offer more
  beans than I have, and they're also too few for the set, I'm short of what I offered.
- The sentence that the seller offers for a missing pattern, set or pair goes to my stall if that
  stall can split the good, and otherwise lays it.

### The replay
- It shows each round, so it leaves out a sentence that makes none. Its count changes when a sentence
  or a round is done, and not as each bean lands.
- It plays once. A viewer that can't animate, or is set to reduce motion, shows its ending.

### Saving
- A file that begins with `<svg` still isn't a picture if its first line is a sentence, such as
  `<svg brings 9 beans.` Rule 7 protects it. With a mistake on that very line, it can't be told
  from a picture.
- If `draw` can't read a file to see whether it's a picture, it leaves it alone and exits with 3.
- `/dev/stdout` and `/dev/stderr` count as devices, even if the shell has sent them to a file.
