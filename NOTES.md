# Notes

## Open questions
None.

## What must always hold
1. I never see an item twice, however the candidates change from one page to the next.
2. No result is lost: a page is full unless the candidates have run out.
3. An item that I pinned is at the position that I gave it, if the list has that position. Such a pin
   *can be kept*. It wins over a cap, and its item never comes forward.
4. Unless it's at its own pin's position, an entry breaks a cap only if every remaining candidate would
   too, apart from those whose pins can be kept. The page tells me of every broken limit.
   A candidate is *held* if it's yet to be shown, and its pin's position wasn't on an earlier page. It
   has a *seat*: that position, or if the list is too short, the last one that's free.
   - Whether an entry *breaks* a limit depends only on the entries before it, pinned or not.
   - A candidate *fits* if it also leaves room for the held ones. Each of those counts toward a cap in
     total from the start, toward a cap per page on its seat's page, and toward spacing near its seat.
   - Leaving room for a pin is never a reason to break a cap.
5. With variety, pins and limits turned off, I get plain relevance order, with ties as I gave them.
6. If a less relevant item was put ahead of mine, the page tells me why, and the reason is true.
7. Of the candidates that fit and aren't held, a free position goes to the greatest marginal relevance.
8. A call never panics or hangs, unless my own likeness does.
9. When spacing has to give, no candidate that isn't held, and does as well on the caps, would have
   stood farther from its nearest repeat than an unpinned pick does.
   A *repeat* is an item that shares a group with it and lies within that facet's gap, under any
   spacing rule. It may be on an earlier page, or held in a seat that's still to come.

## Other rules
- Caps come both per page and in total, and a limit has to say which.
- Resemblance counts earlier picks alone, and no pin that's still to come.
- An item that's pinned past the end of this call's list waits for its seat, and the page reports the
  pin as missed for too few results. But at any position that isn't held by a pin that can be kept, if
  the item that would go there breaks a cap, the lowest such pin that would break none goes there
  instead, even if it breaks spacing or takes the room of a pin to come. It never comes forward just to
  save spacing.
- A more relevant candidate that isn't held, and is passed over that way, is demoted for the limits that
  it would break. Later pages report where the item that came forward was shown.
- When nothing fits, a candidate that breaks no cap comes first. Then, counting the pins to come, the
  pick is the one that's over the fewest caps, and then the one whose nearest repeat is farthest away,
  with no repeat best of all. Only after that come the fewest spacing rules, the fewest members too
  many, and marginal relevance.
- Each position is filled without looking ahead, apart from pins. So a late position may break a limit
  that some other order of the whole page would have kept.
- Of two items that clash, the later one is reported as the breach, even if it's the pinned one.
- Pins past the end of the list that don't come forward still come as late as they can, in their order.
- A pin for an id that isn't a candidate reserves nothing. One whose position an earlier page filled
  leaves its item to compete like any other.
- A missed pin is reported on every page, and not just the one that it was meant for.
- A cap of 0 hides nothing. A candidate that has the facet waits until all the others would break a cap
  too, and is then reported as a breach.
- Facets, groups and ids are compared exactly as they're spelled.
