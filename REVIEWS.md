# Reviews

## 2027-01-07, at 2608d4b
I found one bug, which is about time, and no wrong page or report.

### What I tried
- README.md's first example, from another project through `stet add`, run and released.
- The slow model on 8,000 wider searches of 7 pages each, with up to 40 candidates, 13 pins, gaps of 8
  and lookbacks of 15, and a likeness with no order to it. They all agreed.
- No candidates, ties, caps of 0, a lookback of 0, the largest and smallest floats, and the largest
  gap, lookback, page size and pin position. Repeated ids and a NaN score are refused.
- States through JSON, with odd ids and numbers, and with a million entries. One that's empty, cut
  short or repeats an id is refused.
- Times with many ties, 300 tags on each candidate, lookbacks from 0 to a million, and many pins.

### Bug: pins make a long page take minutes
- **Input:** a million candidates, where number i has the id `"r{i}"`, a score of -i and no groups.
  The page size is a million, with no variety, limits or preferences. There are 10,000 pins, all of
  which can be kept: `Pin { position: 100 * i, id: "r{999_999 - i}" }`. That's a whole list, reordered
  with a promoted item in every hundredth place.
- **Right answer:** the page in a few seconds. README.md says that "a million candidates on one page
  take about 2 s, if variety is off and the limits and preferences are seldom in the way", and warns
  only of pins past the end under a cap. The page has under a million demotions, with one reason each.
- **What it did:** it took 104 s in an optimized build, and 22 s with just the first 1,000 pins, against
  0.3 s with none. The pins were kept. With random scores and evenly spread pins, 100 pins took 3 s and
  1,000 took 18 s, and 100,000 candidates with a pin in every tenth place took 9 s.

### For the owner to decide
These follow README.md or NOTES.md, but could hurt a user. Each id is followed by its score, and its
letter is its seller.
1. **A forgotten entry still holds a candidate back through a limit.** Take a1 90, a2 89, b1 50, c1 40,
   d1 1, a lookback of 1, and a limit of a seller gap of 3, or of one per seller in total. The page is
   a1 b1 c1 d1 a2. The lookback's ticket says that a forgotten entry never holds one back. This is the
   open question in NOTES.md.
2. **A pin that's reported as missed can still bury the best result.** Take a1 90, b1 20, c1 10, a2 1,
   one per seller in total, and a2 pinned at 1000. The page is b1 c1 a1 a2, since a1 leaves room for a2.
   The pin is missed and a2 breaks the cap all the same. So a stale pin costs the best result its place.
3. **A caller who fetches results in batches can lose a pin.** Take pages of 2, one per seller on a page,
   b1 pinned at 5, and a1 90, a2 80, a3 70, b1 10. The first page is a1 b1. The next call brings seven
   results, enough for the pin, but b1 is used up. Both pages report the pin as missed.
4. **A limit can be broken where another order would keep it.** With b1 90, a1 80, a2 70 and a seller gap
   of 1, the page is b1 a1 a2, with a breach. a1 b1 a2 has none.
5. **A cap of 0 hides nothing.** With a1 90, b1 80 and 0 per seller in total, both are shown, as
   breaches. Someone who uses it as a block list will show what they meant to block.
6. **A lookback can multiply the likeness calls.** On one page of 3,000, with a likeness built so that
   each entry is less like the waiting candidates than the one before, a lookback of 200 made 784 million
   calls, against 4.5 million with none. On drawn feeds of 40 topics, it was at most about three times.

## 2027-01-07, second review, at a612604
I found one more bug about time, and no wrong page or report. The code is as the review above found
it, so its bug is still open.

### What I tried
- A second model, in Python, on 150,000 pages, with every state put through JSON. Unlike the tests'
  model, it checks missed pins, and uses numbers that round, overflow or underflow. Shown candidates
  came back with new scores and groups, and ids and groups were spelled oddly. Everything agreed, and
  the likeness was never asked about a forgotten entry, or with variety off.
- Those searches from another project, built for JavaScript and for Wasm. Both gave the native answers.
  With no lookback, the package as it was before that ticket (84a5aac) gave the same answers too.
- A likeness that fails partway, and then a retry from the same state. A likeness that calls `next_page`.
- States inside a caller's own record, as JSON and as bytes, and items with optionals, maps, variants
  and extreme numbers.
- README.md's table of repeats and bench/main.stet, which both come out about as it says, and the demo.
- Times for a short page with 30 limits, 3,000 tags on each candidate, 10,000 pins past the end, or a
  million earlier entries. The slowest was the tags, at 7 s for 1,000 candidates.

### Bug: a cap that few candidates break makes a long page take minutes
- **Input:** a million candidates, where number i has the id `"r{i}"` and a score of 1 - i / 1,000,000.
  Every hundredth has the seller `"big"`, and each of the others has a seller of its own. The page size
  is a million, the one limit is `:in_total("seller", 2)`, and there's no variety, pin or preference.
- **Right answer:** the page in a few seconds. README.md promises about 2 s "if variety is off and the
  limits and preferences are seldom in the way", and its example of a slow cap is one that most
  candidates break. Here 99 in 100 never meet the cap. The page is plain order with 9,998 moved to the
  end, and has one demotion and one breach for each of those.
- **What it did:** it took 470 s in an optimized build, beside other work, against 0.7 s with a cap that
  nobody reaches. With one candidate in 1,000 from that seller, it took 28 s on an idle machine, and
  36 s with the cap as a preference at 0.15. Even one in 10,000 took 4 s. If "seldom" is meant to count
  positions and not candidates, README.md doesn't say so, and a caller can't tell that this is slow.

### For the owner to decide
None of these goes against SPEC.md, README.md or NOTES.md, but each could hurt a user.
1. **One bad item can end a reader's feed.** Take cosine likeness, a variety of 0.3, pages of 2, and an
   advert whose vector is all zeros, pinned at 1. The first page succeeds, since nothing is compared with
   the advert yet. The next call fails with "the likeness of b to ad isn't finite", even once the advert
   and its pin are removed, and with a lookback of 1 or 20, because the state holds it.
2. **A misspelled facet turns a limit off without a word.** With a1 3, a2 2, b1 1 under the facet
   `"seller"`, and `:in_total("Seller", 1)`, the page is a1 a2 b1, with no breach. Nothing reports a limit
   whose facet no candidate has.
3. **Rules and reasons can't be written as JSON.** A caller's `data W is Json { r: Rules }` doesn't
   compile, and nor does one with a list of `Demotion`. The compiler asks for a line on `Limit` or
   `Reason`, which only this package may add. So a server that reads its rules from a file, or sends the
   reasons to a client as data, has to convert each case by hand.
4. **Rounding decides a tie between round numbers.** Take a1 1, and a preference for a seller gap of 1,
   at 0.1. Then a2 0.4 stays ahead of b1 0.3, but a2 0.3 gives way to b1 0.2. README.md gives a tie to the
   higher score, and says "as floats compute it" only under what's proved.
5. **A reason can read "resembles a1 (0.00)".** That's what a2 gets with a1 0.9, a2 0.899, b1 0.898, a
   variety of 0.3 and a likeness of 0.004. The number in the reason is right, but its text looks false.
