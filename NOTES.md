# Notes

## What must always hold
1. I never see an item twice, however the candidates change from one page to the next, and even once
   it's forgotten.
2. No result is lost: a page is full unless the candidates have run out.
3. An item that I pinned is at the position that I gave it, if the list has that position. Such a pin
   *can be kept*. It wins over a cap, and its item never comes forward.
4. Unless it's at its own pin's position, an entry breaks a cap only if every remaining candidate would
   too, apart from those whose pins can be kept. The page tells me of every broken limit.
   A candidate is *held* if it's yet to be shown, and its pin's position wasn't on an earlier page. It
   has a *seat*: that position, or if the list is too short, the last one that's free.
   - Whether an entry *breaks* a limit depends only on the entries before it, pinned or not.
   - A candidate *fits* if it also leaves room for the held ones. Each of those counts toward a cap in
     total from the start, toward a cap per page on its seat's page, and toward spacing near its seat.
   - Leaving room for a pin is never a reason to break a cap.
5. With variety, pins and limits turned off, I get plain relevance order, with ties as I gave them.
   A preference is a limit with a price, and is off at a price of 0.
6. If a less relevant item was put ahead of mine, the page tells me why, and the reason is true.
7. Of the candidates that fit the limits and aren't held, a free position goes to the greatest worth. So
   with variety off, none of them is passed over for one that it outscores by more than its own charge.
   - A candidate is *over* a preference, for each different group of its own in that facet: for a cap, by
     the members too many that the group would have with it, and for spacing, by the items that the
     nearest repeat falls short of the gap. Recent entries count, on any page that the preference
     covers, and so do held seats, as they do for fitting, however far ahead they are.
   - Its *charge* is the price times the amount over, summed over all the preferences and groups. Its
     *resemblance* is its greatest likeness to a recent entry. Its *worth* is its score, less the variety
     times its resemblance, less its charge.
8. A call never panics or hangs, unless my own likeness does.
9. When spacing has to give, no candidate that isn't held, and does as well on the caps, would have
   stood farther from its nearest repeat than an unpinned pick does.
   A *repeat* is an item that shares a group with it and lies within that facet's gap, under any
   spacing rule. It may be on an earlier page, or held in a seat that's still to come.
10. The page tells me of every preference that an entry is over, and of no other. As with breaches, only
    the recent entries before it count here, pinned or not. A price of 0 is reported too.
11. With no preferences, or with every price 0, I get the entries, demotions and breaches that variety,
    limits and pins alone give.
12. A forgotten entry never holds a candidate back, except by a limit, and a recent one counts in full.
    At each position, as many entries just before it as the *lookback* says are *recent*, pinned or not,
    and across page breaks. Older ones are *forgotten*. With no lookback, they're all recent.
13. With a lookback that reaches back to position 0, I get the same pages and reports as with none.
14. A likeness that isn't finite never makes a call fail over an entry that an earlier page showed.
15. Rules that have been through JSON give the same pages as the originals.

## Other rules
- Caps come both per page and in total, and a limit has to say which.
- Resemblance counts recent entries alone, and no pin that's still to come. The likeness is never asked
  about a forgotten entry, so it can't fail on one.
- A demotion names a resemblance from the last position where one helped the candidate to lose. Of the
  entries that were recent there, that's the most alike, and the earliest if several are.
- Each call goes by its own lookback. The state keeps every entry, so a longer one brings older ones back.
- An item that's pinned past the end of this call's list waits for its seat, and the page reports the
  pin as missed for too few results. But at any position that isn't held by a pin that can be kept, if
  the item that would go there breaks a cap, the lowest such pin that would break none goes there
  instead, even if it breaks spacing or takes the room of a pin to come. It never comes forward just to
  save spacing.
- A more relevant candidate that isn't held, and is passed over that way, is demoted for the limits that
  it would break. Later pages report where the item that came forward was shown.
- When nothing fits, a candidate that breaks no cap comes first. Then, counting the pins to come, the
  pick is the one that's over the fewest caps, and then the one whose nearest repeat is farthest away,
  with no repeat best of all. Only after that come the fewest spacing rules, the fewest members too
  many, and worth.
- Each position is filled without looking ahead, apart from pins. So a late position may break a limit
  that some other order of the whole page would have kept.
- Of two items that clash, the later one is reported as the breach, even if it's the pinned one.
- Pins past the end of the list that don't come forward still come as late as they can, in their order.
- A pin for an id that isn't a candidate reserves nothing. One whose position an earlier page filled
  leaves its item to compete like any other.
- A missed pin is reported on every page, and not just the one that it was meant for.
- A cap of 0 hides nothing. A candidate that has the facet waits until all the others would break a cap
  too, and is then reported as a breach.
- Facets, groups and ids are compared exactly as they're spelled.
- Limits come first, whatever the price. A preference has no part in fitting or in spreading out repeats,
  is never a breach, moves no pin, and brings no item forward.
- A more relevant candidate that loses on worth is demoted for each preference and group that charged it
  more than 0 there, and for resemblance only if that cost it something there. A position that's lost to
  a limit or a pin gives neither reason.
- A preference that's given twice charges twice, and has its concessions twice, as a repeated limit has
  its breaches. A demotion lists the reason once.
- Each preference's amounts are added up before they're priced, so the order of a candidate's groups
  never changes its charge. Charges too large for a float are all equal, and the tie goes as any other.
