// Shows that the queue leaves out no candidate that could win, or that has yet to be passed over.

part of varied

spec fn Queue.has(self, index: Size) -> Bool {
  index < @standings.size and @standings[index] != :shown
}

spec fn Queue.is_free(self, index: Size) -> Bool { @parked.has(index) or @bidders.has(index) }

spec fn Queue.is_in_order(self, indexes: [Size]) -> Bool {
  every a in 0..indexes.size {
    every b in 0..a {
      indexes[a] < @ranks.size
        and indexes[b] < @ranks.size
        and @ranks[indexes[b]] < @ranks[indexes[a]]
    }
  }
}

// The queue has just these candidates, and those without a seat are parked or are bidders.
spec fn Queue.lists(self, waiting: [Size], seats: [Size?]) -> Bool {
  @ranks.size == seats.size and every index in 0..seats.size {
    @has(index) == waiting.has(index) and @is_free(index) == (@has(index) and seats[index] is none)
  }
}

// The candidate will be among the losers of any less relevant pick.
spec fn Queue.is_unpassed(self, index: Size) -> Bool {
  index < @ranks.size
    and @ranks[index] >= @deepest_pick
    and @ranks[index] >= @deepest_pin
    and not @parked.has(index)
}

// This is the earlier queue without one candidate.
spec fn Queue.has_removed(self, earlier: Queue, index: Size) -> Bool {
  @ranking == earlier.ranking
    and @ranks == earlier.ranks
    and @parked == earlier.parked
    and @stirred == earlier.stirred
    and @deepest_pick == earlier.deepest_pick
    and @deepest_pin == earlier.deepest_pin
    and every other: Size {
      @has(other) == (other != index and earlier.has(other))
        and @is_free(other) == (other != index and earlier.is_free(other))
    }
}

// The losers are the earlier ones, and others that are waiting ahead of this rank.
spec fn Queue.adds_only_ahead(self, earlier: [Size], losers: [Size], rank: Size) -> Bool {
  (every index in earlier { losers.has(index) })
    and every index in losers { earlier.has(index) or (@has(index) and @ranks[index] < rank) }
}

// The queue's ranking has just the candidates that no earlier page showed.
spec fn Draft.ranks_the_unseen(self) -> Bool {
  are_unseen(@queue.ranking, @candidates, @shown[..@tally.start])
}

// The queue agrees with the seats and the tally.
spec fn Draft.is_listed(self) -> Bool {
  @queue.lists(@waiting, @seating.seats)
    and is_ranked(@queue.ranking, @candidates)
    and (every index in @queue.parked { not @fits_caps(index) })
    and every number in @queue.stirred { number < @tally.buckets.size }
}

// It agrees with the setbacks too.
spec fn Draft.is_queued(self) -> Bool {
  @is_listed()
    and every index in @waiting { @setbacks[index] is not none or @queue.is_unpassed(index) }
}

proof fn ranks_are_real<Item: Owned>(draft: Draft<Item>) {
  require draft.is_listed()
  claim every a in draft.waiting {
    every b in draft.waiting {
      outranks(draft.candidates, a, b) == (draft.queue.ranks[a] < draft.queue.ranks[b])
    }
  }

  claim is_ranked(draft.queue.bidders.items(), draft.candidates)
}

// With nothing to move a candidate, none is parked, and the most relevant is the first to bid.
proof fn plain_queue_is_in_order<Item: Owned>(draft: Draft<Item>) {
  require draft.is_listed(), not draft.waiting.is_empty()
  claim if draft.is_plain() {
    draft.queue.parked.is_empty()
      and not draft.queue.bidders.is_empty()
      and draft.queue.bidders[0] == draft.waiting[0]
  } by {
    ranks_are_real(draft)
    prove draft.queue.parked.is_empty() or draft.fits_caps(draft.queue.parked[0])
  }
}

// A parked candidate strains the limits more than any that fits the caps. So if the best bidder
// fits them, or nothing is parked, no free candidate strains them less.
proof fn parked_ones_lose<Item: Owned>(draft: Draft<Item>, bid: Bid) {
  require draft.is_listed(), draft.leads(bid, draft.queue.bidders.items())
  require bid.strain.caps == 0 or draft.queue.parked.is_empty()
  claim bid.strain.caps != 0 or draft.fits_caps(bid.index)
  claim every index in draft.queue.parked { bid.strain < draft.strain_of(index) }
  claim draft.is_fair_choice(bid.index) and draft.is_least_strained(bid.index)

  least_strain_is_fair(draft, bid.index)
}

proof fn best_bidder_wins<Item: Owned, E>(
  draft: Draft<Item>,
  bid: Bid,
  likeness: fn(Item, Item) -> F64 fails E,
) {
  require draft.is_listed(), bid.strain == draft.strain_of(bid.index)
  require every index in draft.queue.parked { bid.strain < draft.strain_of(index) }
  claim if every other in draft.queue.bidders { draft.wins_over(bid.index, other, likeness) } {
    draft.wins(bid.index, likeness)
  }
}

// A pin only comes forward once nothing is parked, so moving the seats frees no parked candidate.
proof fn savers_find_none_parked<Item: Owned>(draft: Draft<Item>, usual: Size, chosen: Size) {
  require draft.is_listed(), draft.is_seated(), draft.is_usual(usual), draft.replaces(chosen, usual)
  require not draft.is_free(usual) or draft.queue.parked.is_empty() or draft.fits_caps(usual)
  claim chosen == usual or draft.queue.parked.is_empty()
  claim not draft.queue.parked.has(chosen)

  late_seat_leaves_none_free(draft)
  strains_are_measured(draft)
}

// Once the winner has left both the queue and the waiting candidates, they agree again.
proof fn queue_outlasts_pick<Item: Owned>(earlier: Draft<Item>, draft: Draft<Item>, winner: Size) {
  require earlier.is_queued(), draft.queue.has_removed(earlier.queue, winner)
  require identical(draft.candidates, earlier.candidates),
    identical(draft.setbacks, earlier.setbacks)
  require draft.tally.extends(earlier.tally)
  require earlier.queue.parked.is_empty() or draft.tally.stays_full(earlier.tally)
  require every other: Size {
    draft.waiting.has(other) == (other != winner and earlier.waiting.has(other))
  }

  require every other: Size {
    other == winner or draft.is_free(other) == earlier.is_free(other)
  }

  claim draft.is_queued()
}
