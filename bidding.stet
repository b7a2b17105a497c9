// Chooses the candidate for a position that has no seat, with as few comparisons as it can.

part of varied

// A waiting candidate's offer for the next position.
type Bid { index: Size, strain: Strain, worth: F64 }

fn Bid.beats(self, other: Bid) -> Bool {
  @strain < other.strain or (@strain == other.strain and @worth > other.worth)
}

// Returns the free candidate with the greatest worth, among those that strain the limits least. A
// tie goes to the more relevant.
fn Draft.choose<Item: Owned, E>(edit self, likeness: fn(Item, Item) -> F64 fails E) -> Size
    fails Problem | E {
  proved require not @waiting.is_empty() and not @seating.holders.has(@shown.size), @is_queued()

  claim if succeeds {
    @is_queued() and (@queue.parked.is_empty() or @fits_caps(result))
  }

  claim if succeeds and (old self).is_plain() { result == @waiting[0] and @is_plain() }

  claim if succeeds { @is_fair_choice(result) and @is_least_strained(result) }
  claim if succeeds and (old self).knows(likeness) { @knows(likeness) and @wins(result, likeness) }

  claim if @variety == 0.0 or is_always_finite(likeness) { succeeds }
  claim if fails Problem.likeness_not_finite(_, id) { (old self).has_on_page(id) }

  proof some_candidate_is_free(self)
  proof ranks_are_real(self)
  proof plain_queue_is_in_order(self)
  var best = @best_bid(likeness)
  if @queue.unpark_for(best) {
    proof ranks_are_real(self)
    best = @best_bid(likeness)
  }

  bid = best else panic("an unpinned candidate is waiting for each free position")
  proof parked_ones_lose(self, bid)
  proof best_bidder_wins(self, bid, likeness)
  @park_behind(bid)
  bid.index
}

// Returns the best offer among the bidders, if there are any.
fn Draft.best_bid<Item: Owned, E>(edit self, likeness: fn(Item, Item) -> F64 fails E) -> Bid?
    fails Problem | E {
  spec bidders = old @queue.bidders.items()

  proved require is_ranked(@queue.bidders.items(), @candidates)
  proved require every index in @queue.bidders { @waiting.has(index) }

  claim if succeeds { (result is none) == bidders.is_empty() }
  claim if succeeds and result is some(bid) { @leads(bid, bidders) }
  claim if succeeds and (old self).is_plain() {
    @is_plain() and if result is some(bid) { bid.index == bidders[0] }
  }

  claim if succeeds and (old self).knows(likeness) {
    @knows(likeness)
      and if result is some(bid) {
        every other in bidders { @wins_over(bid.index, other, likeness) }
      }
  }

  claim if @variety == 0.0 or is_always_finite(likeness) { succeeds }
  claim if fails Problem.likeness_not_finite(_, id) { (old self).has_on_page(id) }

  var best: Bid? = none
  for slot in 0..@queue.bidders.size {
    invariant if best is some(leader) { @leads(leader, bidders[..slot]) } else { slot == 0 }
    invariant if (old self).is_plain() {
      @is_plain()
        and if best is some(leader) {
          leader.index == bidders[0]
            and leader.strain == Strain {}
            and leader.worth >= @candidates[bidders[0]].score
        } else {
          slot == 0
        }
    }

    invariant if (old self).knows(likeness) {
      @knows(likeness)
        and if best is some(leader) { leader.worth == @worth(leader.index, likeness) }
    }

    invariant if (old self).knows(likeness) {
      if best is some(leader) {
        every other in bidders[..slot] { @wins_over(leader.index, other, likeness) }
      }
    }

    index = @queue.bidders[slot]
    proof known_worth_is_a_bound(self, index, likeness)

    // Scores only fall from here on, and nothing is worth more than its score.
    ideal = Bid { index, strain: Strain {}, worth: @candidates[index].score }
    prove ideal.worth <= @candidates[bidders[0]].score
    if best is some(leader) and not ideal.beats(leader) {
      proof none_later_wins(self, leader.index, index, likeness)
      break
    }

    prove not (old self).is_plain() or (best is none and slot == 0)

    charge = @charge(index)
    var bid = Bid { index, strain: @strain(index), worth: @known_worth(index, charge) }
    if best is some(leader) and not bid.beats(leader) { continue }

    // A candidate that fits better than the leader wins whatever it is worth.
    floor = if best is some(leader) and leader.strain == bid.strain {
      some(leader.worth)
    } else {
      none
    }

    @compare(index, charge, floor, likeness)
    bid.worth = @known_worth(index, charge)
    if best is some(leader) and not bid.beats(leader) { continue }
    best = bid
  }

  best
}

fn Draft.strain(self, index: Size) -> Strain {
  proved require index < @candidates.size

  claim never panics
  claim if @tally.buckets_of[index].is_empty() { result == Strain {} }
  claim result.breaks_a_cap == @would_break_a_cap(index)

  @tally.strain(@tally.buckets_of[index], @shown.size)
}

// This is asked of every bid, so a page with no preferences shouldn't pay for a call.
inline fn Draft.charge(self, index: Size) -> F64 {
  proved require index < @candidates.size

  claim never panics
  claim identical(result, @charge_of(index))
  claim result == 0.0 or any number in @pricing.tally.buckets_of[index] {
    @pricing.charges(number, @forgotten, @shown.size)
  }

  if @pricing.preferences.is_empty() {
    0.0
  } else {
    @pricing.charge(index, @forgotten, @shown.size)
  }
}

// A candidate's worth by its last `compare`, which is at least what it's really worth. The closest
// pick doesn't count if it has been forgotten since.
fn Draft.known_worth(self, index: Size, charge: F64) -> F64 {
  proved require index < @candidates.size

  claim never panics

  closest = @resemblances[index]
  score = @candidates[index].score
  if closest.position < @forgotten { return score - charge }
  worth_after(closest, score, @variety, charge)
}

fn Draft.compare<Item: Owned, E>(
  edit self,
  index: Size,
  charge: F64,
  floor: F64?,
  likeness: fn(Item, Item) -> F64 fails E,
) fails Problem | E {
  proved require index < @candidates.size, identical(charge, @charge_of(index))

  claim if @variety == 0.0 or is_always_finite(likeness) { succeeds }
  claim if fails Problem.likeness_not_finite(_, id) { (old self).has_on_page(id) }
  claim if @variety == 0.0 { identical(self, old self) }
  claim if succeeds and floor is none and @variety > 0.0 {
    @resemblances[index].compared >= @shown.size and @resemblances[index].is_recent(@forgotten)
  }

  claim if succeeds and (old self).knows(likeness) { @knows(likeness) }
  claim if succeeds and (old self).knows(likeness) {
    @known_worth(index, charge) == @worth(index, likeness)
      or (floor is some(lowest)
        and @worth(index, likeness) <= @known_worth(index, charge) <= lowest)
  }

  if @variety > 0.0 {
    history = History { shown: @shown, start: @tally.start, forgotten: @forgotten }
    @resemblances[index].catch_up(@candidates[index], history, @variety, charge, floor, likeness)
  }

  prove if (old self).knows(likeness) {
    @resemblances[index].is_true(@candidates[index].item, @shown, @forgotten, likeness)
  }

  proof known_worth_is_a_bound(self, index, likeness)
}
