# Notes

README.md defines the words that are used here.

## What must always hold
1. I never see an item twice, however the candidates change from one page to the next, and even once
   it's forgotten.
2. No result is lost: a page is full unless the candidates have run out.
3. An item that I pinned is at the position that I gave it, if that pin can be kept. It wins over a
   cap, and its item never comes forward.
4. Unless it's at its own pin's position, an entry breaks a cap only if every remaining candidate would
   too, apart from those whose pins can be kept. Leaving room for a pin is never a reason to break one.
5. When spacing has to give, no free candidate that does as well on the caps would have stood farther
   from its nearest repeat than a free pick does.
6. Of the free candidates that fit the limits, a position that isn't pinned goes to the greatest worth.
   So with variety off, none of them is passed over for one that it outscores by more than its own
   charge.
7. A preference at a price of 0 changes no entry, demotion or breach. So with variety, pins and limits
   turned off, and no price above 0, I get plain relevance order, with ties as I gave them.
8. A forgotten entry never holds a candidate back, except by a limit, and a recent one counts in full.
   So a lookback that reaches back to position 0 gives the same pages and reports as none.
9. If a less relevant item was put ahead of mine, the page tells me why, and the reason is true.
10. The page tells me of every limit that an entry breaks and every preference that it's over, even at a
    price of 0, and of no other.
11. A call never panics or hangs, unless my own likeness does.
12. A likeness that isn't finite never makes a call fail over an entry that an earlier page showed.
13. Rules that have been through JSON give the same pages as the originals.

## Other rules
**Choosing**
- A held candidate has a *seat*: its pin's position, or if the results end before that, the last one
  that's free. It counts toward a cap in total from the start, toward a cap per page on its seat's page,
  and toward spacing near its seat. It doesn't count toward resemblance until it's shown.
- A *repeat* is an item that shares a group with a candidate and lies within that facet's gap, under any
  spacing rule. It may be on an earlier page, or in a seat that's still to come.
- When nothing fits, a candidate that breaks no cap comes first. Then, counting the seats, the pick is
  the one with the fewest caps that it doesn't fit, and then the one whose nearest repeat is farthest
  away, with no repeat best of all. Only after that come the fewest spacing rules, the fewest members
  too many, and worth.
- Each position is filled without looking ahead, apart from pins. So a late position may break a limit
  that some other order of the whole page would have kept.
- An entry counts as it was shown, even if a later call gives its id other groups.
- A preference that's given twice charges twice. Each one's amounts are added up before they're priced,
  so the order of a candidate's groups never changes its charge. Charges too large for a float are all
  equal, and the tie goes as any other.

**Pins**
- A pin for an id that isn't a candidate reserves nothing. One whose position an earlier page filled
  leaves its item to compete like any other.
- An item that comes forward to save a cap does so even if it breaks spacing, or takes the room of a pin
  to come.
- A missed pin is reported on every page, and not just the one that it was meant for.

**Reports**
- Of two items that clash, the later one has the breach or the concession, even if it's the pinned one.
- A limit or a preference that's given twice has its breaches or concessions twice. A demotion lists a
  repeated preference once.
- A demotion's reasons come in this order: limits, charges, a resemblance, and being behind a pin.
- A free candidate that loses on worth is demoted for each preference and group that charged it more
  than 0 there, and for resemblance only if that cost it something there. A position that's lost to a
  limit or a pin gives neither reason.
- A demotion names a resemblance from the last position where one helped the candidate to lose. Of the
  entries that were recent there, that's the most alike, and the earliest if several are.
- A free candidate that's passed over for an item that comes forward is demoted for the limits that it
  would break.
