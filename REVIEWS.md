# Reviews

## 2027-01-07, at 2608d4b
I found one bug, which is about time, and no wrong page or report.

### What I tried
- README.md's first example, from another project through `stet add`, run and released.
- The slow model on 8,000 wider searches of 7 pages each, with up to 40 candidates, 13 pins, gaps of 8
  and lookbacks of 15, and a likeness with no order to it. They all agreed.
- No candidates, ties, caps of 0, a lookback of 0, the largest and smallest floats, and the largest
  gap, lookback, page size and pin position. Repeated ids and a NaN score are refused.
- States through JSON, with odd ids and numbers, and with a million entries. One that's empty, cut
  short or repeats an id is refused.
- Times with many ties, 300 tags on each candidate, lookbacks from 0 to a million, and many pins.

### Bug: pins make a long page take minutes
- **Input:** a million candidates, where number i has the id `"r{i}"`, a score of -i and no groups.
  The page size is a million, with no variety, limits or preferences. There are 10,000 pins, all of
  which can be kept: `Pin { position: 100 * i, id: "r{999_999 - i}" }`. That's a whole list, reordered
  with a promoted item in every hundredth place.
- **Right answer:** the page in a few seconds. README.md says that "a million candidates on one page
  take about 2 s, if variety is off and the limits and preferences are seldom in the way", and warns
  only of pins past the end under a cap. The page has under a million demotions, with one reason each.
- **What it did:** it took 104 s in an optimized build, and 22 s with just the first 1,000 pins, against
  0.3 s with none. The pins were kept. With random scores and evenly spread pins, 100 pins took 3 s and
  1,000 took 18 s, and 100,000 candidates with a pin in every tenth place took 9 s.

### For the owner to decide
These follow README.md or NOTES.md, but could hurt a user. Each id is followed by its score, and its
letter is its seller.
1. **A forgotten entry still holds a candidate back through a limit.** Take a1 90, a2 89, b1 50, c1 40,
   d1 1, a lookback of 1, and a limit of a seller gap of 3, or of one per seller in total. The page is
   a1 b1 c1 d1 a2. The lookback's ticket says that a forgotten entry never holds one back. This is the
   open question in NOTES.md.
2. **A pin that's reported as missed can still bury the best result.** Take a1 90, b1 20, c1 10, a2 1,
   one per seller in total, and a2 pinned at 1000. The page is b1 c1 a1 a2, since a1 leaves room for a2.
   The pin is missed and a2 breaks the cap all the same. So a stale pin costs the best result its place.
3. **A caller who fetches results in batches can lose a pin.** Take pages of 2, one per seller on a page,
   b1 pinned at 5, and a1 90, a2 80, a3 70, b1 10. The first page is a1 b1. The next call brings seven
   results, enough for the pin, but b1 is used up. Both pages report the pin as missed.
4. **A limit can be broken where another order would keep it.** With b1 90, a1 80, a2 70 and a seller gap
   of 1, the page is b1 a1 a2, with a breach. a1 b1 a2 has none.
5. **A cap of 0 hides nothing.** With a1 90, b1 80 and 0 per seller in total, both are shown, as
   breaches. Someone who uses it as a block list will show what they meant to block.
6. **A lookback can multiply the likeness calls.** On one page of 3,000, with a likeness built so that
   each entry is less like the waiting candidates than the one before, a lookback of 200 made 784 million
   calls, against 4.5 million with none. On drawn feeds of 40 topics, it was at most about three times.
