# Notes

## Open questions
- **Does "two per seller" count on one page, or over all of them?** The spec says that caps carry
  across pages, but a shop usually means each page. Both are offered, and a limit has to say which.
- **What if a pin breaks a cap?** The spec promises both. The pin wins, and the page reports the
  breach. Other items leave room for the pins that are still to come, so it's rare.
- **What if the results end before a pin's position?** It can't be kept. The item is shown as late as
  it can be, so that a short list doesn't lose a result, and the page reports the pin as missed.

## What must always hold
1. I never see an item twice, however the candidates change from one page to the next.
2. No result is lost: a page is full unless the candidates have run out.
3. An item that I pinned is at the position that I gave it, if the list has that position.
4. A cap is broken only when no remaining candidate fits, and the page tells me of every broken limit.
5. With variety, pins and limits turned off, I get plain relevance order.
6. If a less relevant item was put ahead of mine, the page tells me why.

## Other rules
- When nothing fits, the pick is the one that breaks the fewest caps, then the fewest spacing rules,
  and then goes over by the least. Only after that does marginal relevance decide.
- Each position is filled without looking ahead, apart from pins. So a late position may break a limit
  that some other order of the whole page would have kept.
- Of two items that clash, the later one is reported as the breach, even if it's the pinned one.
- A pin that's still to come counts toward limits, but not toward resemblance.
- A pin for an id that isn't a candidate reserves nothing. One whose position an earlier page filled
  leaves its item to compete like any other.
- A missed pin is reported on every page, and not just the one that it was meant for.
- A cap of 0 sends every candidate that has the facet to the end, and reports each as a breach.
- Facets, groups and ids are compared exactly as they're spelled.
