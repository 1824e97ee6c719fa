# Notes

## Open questions
- **How many beans may a pouch hold?** SPEC.md gives no limit, but every bean is drawn, so a pouch of
  a trillion would run out of memory and not finish. For now a pouch holds a million, and no number
  in a sentence is larger.
- **What happens to a bean that another lands on, or that misses the mat?** SPEC.md only says that
  the beans add up. For now it goes back to the pouch, and can be spent again.
- **Where are the beans that were traded but not yet laid?** For now they count as in the pouch.

## Rules that must always hold
1. The beans on the mat and in my pouch always add up to what I brought.
2. My errand always finishes, whatever stalls I make up.
3. Every pixel can name the line that placed it.
4. I get a pixel for each bean that I pay, and can't spend beans that I don't have or have kept back.
5. If I make a mistake, the seller tells me the line and what I'm short of, and nothing is drawn.
6. The replay shows each of my beans going through its trades, and ends in my picture, in eight colors.
