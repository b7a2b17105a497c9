# Notes

## Open questions
- **Does "two per seller" count on one page, or over all of them?** The spec says that caps carry
  across pages, but a shop usually means each page. Both are offered, and a limit has to say which.
- **What if a pin breaks a cap?** The spec promises both. The pin wins, and the page reports the
  breach. Other items leave room for the pins that are still to come, unless they'd break a cap to.
- **What if the results end before a pin's position?** It can't be kept. The item is shown as late as
  it can be, so that a short list doesn't lose a result, and the page reports the pin as missed.
- **Is a pinned item a "remaining candidate" that could save a cap?** No, even if its pin is past the
  end, since a later call may bring enough results to keep it. So with a1, a2 and b1 from sellers a, a
  and b, pages of 2, one per seller and b1 pinned at 10, the first page is a1, a2 with a breach. Letting
  such an item in early would keep the cap, but give up the pin for good. If the list never grows, both are
  lost, so a third way is a rule by which the caller says that the list is complete.
- **Should a pin that's still to come count toward resemblance?** It doesn't, since the spec speaks of
  earlier picks. So an item's twin can be shown just before it's pinned, however high variety is.

## What must always hold
1. I never see an item twice, however the candidates change from one page to the next.
2. No result is lost: a page is full unless the candidates have run out.
3. An item that I pinned is at the position that I gave it, if the list has that position.
4. A cap is broken only when every remaining candidate would break one, and the page tells me of every
   broken limit.
   A candidate is *held* if it's yet to be shown, and its pin's position wasn't on an earlier page. It
   has a *seat*: that position, or if the list is too short, the last one that's free.
   - A held candidate goes in its seat, whatever that breaks. It isn't a remaining candidate for any
     other position, even if it would fit there.
   - Whether an entry *breaks* a limit depends only on the entries before it, pinned or not.
   - A candidate *fits* if it also leaves room for the held ones. Each of those counts toward a cap in
     total from the start, toward a cap per page on its seat's page, and toward spacing near its seat.
   - Leaving room for a pin is never a reason to break a cap.
5. With variety, pins and limits turned off, I get plain relevance order, with ties as I gave them.
6. If a less relevant item was put ahead of mine, the page tells me why, and the reason is true.
7. Of the candidates that fit and aren't held, a free position goes to the greatest marginal relevance.
8. A call never panics or hangs, unless my own likeness does.
9. When spacing has to give, no candidate that isn't held, and does as well on the caps, would have
   stood farther from its nearest repeat than an unpinned pick does.
   A *repeat* is an item that shares a group with it and lies within that facet's gap, under any
   spacing rule. It may be on an earlier page, or held in a seat that's still to come.

## Other rules
- When nothing fits, a candidate that breaks no cap comes first. Then, counting the pins to come, the
  pick is the one that's over the fewest caps, and then the one whose nearest repeat is farthest away,
  with no repeat best of all. Only after that come the fewest spacing rules, the fewest members too
  many, and marginal relevance.
- Each position is filled without looking ahead, apart from pins. So a late position may break a limit
  that some other order of the whole page would have kept.
- Of two items that clash, the later one is reported as the breach, even if it's the pinned one.
- Pins past the end of the list keep their order.
- A pin for an id that isn't a candidate reserves nothing. One whose position an earlier page filled
  leaves its item to compete like any other.
- A missed pin is reported on every page, and not just the one that it was meant for.
- A cap of 0 hides nothing. A candidate that has the facet waits until all the others would break a cap
  too, and is then reported as a breach.
- Facets, groups and ids are compared exactly as they're spelled.
