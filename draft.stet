// Fills a page, one position at a time.

part of varied

// A page that's being filled. An "index" is a place in `candidates`, and a "position" is a place
// in `shown`.
type Draft<Item: Owned> {
  candidates: [Candidate<Item>],
  variety: Variety,
  lookback: Size?,
  // At the next position, the entries before this one are forgotten. It's kept since every bid
  // asks.
  first_recent: Size,
  pins: ProofOnly<List<Pin>>,
  // The earlier pages, and then this one so far.
  shown: List<Candidate<Item>>,
  // The indexes of the candidates that are left, most relevant first. The code goes by `queue`.
  waiting: ProofOnly<List<Size>>,
  queue: Queue,
  // Where the list would end, once they had all been shown.
  list_end: ProofOnly<Size>,
  seating: Seating,
  tally: Tally,
  pricing: Pricing,
  // These two have an item for each index.
  resemblances: List<Resemblance>,
  setbacks: List<Setback?>,
  breaches: List<Breach> = [],
  concessions: List<Concession> = [],
}
  claim has_distinct_ids(@candidates) and has_distinct_ids(@shown)
  claim has_finite_scores(@candidates) and is_ranked(@waiting, @candidates)
  // The candidates that are waiting are exactly those that haven't been shown, once each.
  claim every index in @waiting {
    index < @candidates.size and not has_id(@shown, @candidates[index].id)
  }
  claim every index, candidate in @candidates {
    has_id(@shown, candidate.id) or @waiting.has(index)
  }
  claim every a in 0..@waiting.size {
    every b in 0..a { @waiting[a] != @waiting[b] }
  }
  claim @first_recent == forgotten_count(@shown.size, @lookback)
  claim @list_end == @shown.size + @waiting.size and @tally.end <= @list_end
  claim every at in @tally.start..@shown.size {
    any candidate in @candidates { identical(@shown[at], candidate) }
  }
  // A candidate that has a seat is waiting, and its seat is still to come.
  claim @seating.seats.size == @candidates.size
  claim every position, index in @seating.holders {
    index < @candidates.size
      and @shown.size <= position < @list_end
      and @waiting.has(index)
      and pinned_position(@pins, @candidates[index].id) >= @tally.start
  }
  // Both tallies are of this page, and they and the reports agree with the entries.
  claim @tally.start <= @shown.size <= @tally.end
  claim @pricing.tally.start == @tally.start and @pricing.tally.end == @tally.end
  claim @tally.agrees_with(@shown, @seating.holders, @candidates)
    and @pricing.tally.agrees_with(@shown, @seating.holders, @candidates)
  claim are_breaches(@breaches, @tally.limits, @shown, @tally.start)
  claim are_concessions(@concessions, @pricing.preferences, @shown, @tally.start, @lookback)
  // Whatever has been passed over will be given a reason.
  claim @setbacks.size == @candidates.size
  claim every index, noted in @setbacks {
    if noted is some(setback) {
      pinned_position(@pins, @candidates[index].id) >= @tally.start
        or setback.has_cause(@tally.buckets_of[index], @pricing.tally.buckets_of[index])
    }
  }
  // A resemblance names a pick, once there is one.
  claim @resemblances.size == @candidates.size
  claim every resemblance in @resemblances { resemblance.is_within(@shown.size) }
  claim every noted in @setbacks {
    if noted is some(setback) and setback.resemblance is some(closest) {
      closest.position < max(@shown.size, 1)
    }
  }

// A waiting candidate's offer for the next position.
type Bid { index: Size, strain: Strain, worth: F64 }

fn Bid.beats(self, other: Bid) -> Bool {
  @strain < other.strain or (@strain == other.strain and @worth > other.worth)
}

fn Draft.new(
  candidates: [Candidate<Item>],
  rules: Rules,
  take shown: List<Candidate<Item>>,
) -> Draft<Item> {
  proved require has_distinct_ids(candidates), has_distinct_ids(shown), are_consistent(rules.pins)
  proved require has_finite_scores(candidates)

  claim never panics
  claim result.waiting.size == unseen_count(candidates, old shown)
  claim result.tally.limits == rules.limits and result.tally.start == old shown.size
  claim identical(result.pricing.preferences, rules.preferences)
  claim result.tally.end == old shown.size + min(rules.page_size, result.waiting.size)
  claim every resemblance in result.resemblances { resemblance == Resemblance {} }
  claim every setback in result.setbacks { setback is none }
  claim are_unseen(result.waiting, candidates, old shown)
  claim if rules.are_plain() { result.is_plain() }
  claim are_missed(result.seating.missed, rules.pins, candidates, old shown)
  claim identical(result.pins, rules.pins) and result.is_seated()
  claim result.is_queued() and result.queue.ranking == result.waiting

  waiting = rank_unseen(candidates, shown)
  seating = seat_pins(rules.pins, candidates, shown, waiting)
  end = shown.size + min(rules.page_size, waiting.size)
  tally = Tally.new(rules.limits, seating.holders, candidates, shown, end)
  pricing = Pricing.new(rules.preferences, seating.holders, candidates, shown, end)
  Draft {
    candidates,
    variety: rules.variety,
    lookback: rules.lookback,
    first_recent: first_recent_at(shown.size, rules.lookback),
    pins: proof_only(rules.pins),
    list_end: proof_only(shown.size + waiting.size),
    shown,
    waiting: proof_only(waiting),
    queue: Queue.new(waiting, seating.seats),
    seating,
    tally,
    pricing,
    resemblances: List.filled(candidates.size, Resemblance {}),
    setbacks: List<Setback?>.filled(candidates.size, none),
  }
}

fn first_recent_at(position: Size, lookback: Size?) -> Size {
  if lookback is some(count) { max(position - count, 0) } else { 0 }
}

// Fills the next position.
fn Draft.fill<Item: Owned + Copy, E>(edit self, likeness: fn(Item, Item) -> F64 fails E)
    fails Problem | E {
  proved require @shown.size < @tally.end, @is_seated(), @is_queued()

  claim identical(@setting(), (old self).setting())
  claim if succeeds { @is_seated() and @is_queued() }
  claim if @variety == 0.0 or is_always_finite(likeness) { succeeds }
  claim if fails Problem.likeness_not_finite(_, id) { (old self).has_on_page(id) }
  claim if succeeds { @shown.size == old @shown.size + 1 }
  claim if succeeds {
    identical(@shown[..@tally.start], (old @shown)[..@tally.start])
  }

  claim if succeeds and (old self).is_sound() { @is_sound() }
  claim if succeeds and (old self).is_sound_for(likeness) { @is_sound_for(likeness) }
  claim if succeeds
      and (old self).is_plain()
      and are_most_relevant(old @shown, @candidates, @tally.start) {
    @is_plain() and are_most_relevant(@shown, @candidates, @tally.start)
  }

  usual = @seating.holders.get(@shown.size) else @choose(likeness)
  winner = @cap_saver(usual) else usual
  spec entry = @candidates[winner]
  proof choice_may_go(self, usual, winner)
  proof savers_find_none_parked(self, usual, winner)
  proof choice_is_due(self, usual, winner)
  proof choice_is_unavoidable(self, usual, winner)
  proof choice_is_spread(self, winner)
  proof setbacks_stay_true(self, entry, likeness)
  losers = @losers_to(winner)
  prove losers.is_empty() or @is_ahead(losers[0], winner)
  prove not (old self).is_plain() or losers.is_empty()
  @pass_over(losers, winner, likeness)

  proof plain_order_grows(self)
  proof overtakes_those_ahead(self, winner)
  proof if (old self).has_notes() {
    notes_grow(old @setbacks, @setbacks, losers, @candidates, @shown, entry, @tally.start)
  }

  proof choice_is_fair(self, winner)
  proof soundness_grows(@setting(), @shown, entry)
  proof choice_is_best(self, winner, likeness)
  proof best_grows(@setting(), @shown, entry, likeness)
  proof truth_lasts(@resemblances, @candidates, @shown, entry, @lookback, likeness)
  prove @is_queued()
  prove not (old self).is_plain() or (@is_plain() and winner == @waiting[0])
  spec unplaced = self
  @queue.remove(winner, is_bidder: @seating.seats[winner] is none)
  if winner != usual { @unseat(winner) }
  @place(winner)
  proof queue_outlasts_pick(unplaced, self, winner)
  @stir(winner)
  proof setbacks_survive(unplaced, self, likeness)
}

// If the candidate that would get the next position breaks a cap there, returns the lowest pin past
// the end that wouldn't. A pin that can be kept never gives up its position.
fn Draft.cap_saver(self, usual: Size) -> Size? {
  proved require @waiting.has(usual)

  claim @replaces(result else usual, usual)

  late = @seating.past_the_end
  if late.is_empty() or not @breaks_a_cap(usual) { return none }
  if @seating.seats[usual] is not none and not late.has(usual) { return none }

  for held in late {
    if @seating.seats[held] is not none and not @breaks_a_cap(held) { return held }
  }

  none
}

fn Draft.breaks_a_cap(self, index: Size) -> Bool {
  proved require index < @candidates.size

  claim never panics
  claim result == @breaks(index)

  @strain(index).breaks_a_cap
}

// Frees a candidate that's pinned past the end to take the next position.
fn Draft.unseat(edit self, index: Size) {
  proved require @is_seated(), @can_save(index), not @is_reserved_for_good()

  claim never panics
  claim @is_free(index) and not @seating.holders.has(@shown.size)
  claim every other: Size {
    other == index or @is_free(other) == (old self).is_free(other)
  }

  claim @is_seated_after(@shown + [@candidates[index]])
  claim @pricing.tally.extends(old @pricing.tally)
  claim @tally.extends(old @tally) and identical(@setting(), (old self).setting())

  proof late_seats_are_in_order(self)
  @seating.withdraw(index)
  proof withdrawal_keeps_seats(old self, @seating, index)
  @tally.move_seats(@seating.holders, @candidates, @shown)
  @pricing.tally.move_seats(@seating.holders, @candidates, @shown)
}

// Returns the free candidate with the greatest worth, among those that strain the limits least. A
// tie goes to the more relevant.
fn Draft.choose<Item: Owned, E>(edit self, likeness: fn(Item, Item) -> F64 fails E) -> Size
    fails Problem | E {
  proved require not @waiting.is_empty() and not @seating.holders.has(@shown.size), @is_queued()

  claim if succeeds {
    @is_queued() and (@queue.parked.is_empty() or @fits_caps(result))
  }

  claim if succeeds and (old self).is_plain() { result == @waiting[0] and @is_plain() }

  claim if succeeds { @is_fair_choice(result) and @is_least_strained(result) }
  claim if succeeds and (old self).knows(likeness) { @knows(likeness) and @wins(result, likeness) }

  claim if @variety == 0.0 or is_always_finite(likeness) { succeeds }
  claim if fails Problem.likeness_not_finite(_, id) { (old self).has_on_page(id) }

  proof some_candidate_is_free(self)
  proof ranks_are_real(self)
  var best = @best_bid(likeness)
  fits_caps = best is some(leader) and leader.strain.caps == 0
  if not fits_caps and not @queue.parked.is_empty() {
    @queue.unpark()
    proof ranks_are_real(self)
    best = @best_bid(likeness)
  }

  bid = best else panic("an unpinned candidate is waiting for each free position")
  proof parked_ones_lose(self, bid)
  proof best_bidder_wins(self, bid, likeness)

  // With variety on, the likeness is asked about those that are over a cap too, and may fail.
  if fits_caps and @variety == 0.0 { @park() }
  bid.index
}

// Returns the best offer among the bidders, if there are any.
fn Draft.best_bid<Item: Owned, E>(edit self, likeness: fn(Item, Item) -> F64 fails E) -> Bid?
    fails Problem | E {
  spec bidders = old @queue.bidders.items()

  proved require is_ranked(@queue.bidders.items(), @candidates)
  proved require every index in @queue.bidders { @waiting.has(index) }

  claim if succeeds { (result is none) == bidders.is_empty() }
  claim if succeeds and result is some(bid) { @leads(bid, bidders) }
  claim if succeeds and (old self).is_plain() {
    @is_plain() and if result is some(bid) { bid.index == bidders[0] }
  }

  claim if succeeds and (old self).knows(likeness) {
    @knows(likeness)
      and if result is some(bid) {
        every other in bidders { @wins_over(bid.index, other, likeness) }
      }
  }

  claim if @variety == 0.0 or is_always_finite(likeness) { succeeds }
  claim if fails Problem.likeness_not_finite(_, id) { (old self).has_on_page(id) }

  var best: Bid? = none
  for slot in 0..@queue.bidders.size {
    invariant if best is some(leader) { @leads(leader, bidders[..slot]) } else { slot == 0 }
    invariant if (old self).is_plain() {
      @is_plain()
        and if best is some(leader) {
          leader.index == bidders[0]
            and leader.strain == Strain {}
            and leader.worth >= @candidates[bidders[0]].score
        } else {
          slot == 0
        }
    }

    invariant if (old self).knows(likeness) {
      @knows(likeness)
        and if best is some(leader) { leader.worth == @worth(leader.index, likeness) }
    }

    invariant if (old self).knows(likeness) {
      if best is some(leader) {
        every other in bidders[..slot] { @wins_over(leader.index, other, likeness) }
      }
    }

    index = @queue.bidders[slot]
    proof known_worth_is_a_bound(self, index, likeness)

    // Scores only fall from here on, and nothing is worth more than its score.
    ideal = Bid { index, strain: Strain {}, worth: @candidates[index].score }
    prove ideal.worth <= @candidates[bidders[0]].score
    if best is some(leader) and not ideal.beats(leader) {
      proof none_later_wins(self, leader.index, index, likeness)
      break
    }

    prove not (old self).is_plain() or (best is none and slot == 0)

    charge = @charge(index)
    var bid = Bid { index, strain: @strain(index), worth: @known_worth(index, charge) }
    if best is some(leader) and not bid.beats(leader) { continue }

    // A candidate that fits better than the leader wins whatever it is worth.
    floor = if best is some(leader) and leader.strain == bid.strain {
      some(leader.worth)
    } else {
      none
    }

    @compare(index, charge, floor, likeness)
    bid.worth = @known_worth(index, charge)
    if best is some(leader) and not bid.beats(leader) { continue }
    best = bid
  }

  best
}

fn Draft.strain(self, index: Size) -> Strain {
  proved require index < @candidates.size

  claim never panics
  claim if @tally.buckets_of[index].is_empty() { result == Strain {} }

  @tally.strain(@tally.buckets_of[index], @shown.size)
}

// This is asked of every bid, so a page with no preferences shouldn't pay for a call.
inline fn Draft.charge(self, index: Size) -> F64 {
  proved require index < @candidates.size

  claim never panics
  claim identical(result, @charge_of(index))
  claim result == 0.0 or any number in @pricing.tally.buckets_of[index] {
    @pricing.charges(number, @first_recent, @shown.size)
  }

  if @pricing.preferences.is_empty() {
    0.0
  } else {
    @pricing.charge(index, @first_recent, @shown.size)
  }
}

// A candidate's worth by its last `compare`, which is at least what it's really worth. The closest
// pick doesn't count if it has been forgotten since.
fn Draft.known_worth(self, index: Size, charge: F64) -> F64 {
  proved require index < @candidates.size

  claim never panics

  closest = @resemblances[index]
  score = @candidates[index].score
  if closest.position < @first_recent { return score - charge }
  worth_after(closest, score, @variety, charge)
}

fn Draft.compare<Item: Owned, E>(
  edit self,
  index: Size,
  charge: F64,
  floor: F64?,
  likeness: fn(Item, Item) -> F64 fails E,
) fails Problem | E {
  proved require index < @candidates.size, identical(charge, @charge_of(index))

  claim if @variety == 0.0 or is_always_finite(likeness) { succeeds }
  claim if fails Problem.likeness_not_finite(_, id) { (old self).has_on_page(id) }
  claim if @variety == 0.0 { identical(self, old self) }
  claim if succeeds and floor is none and @variety > 0.0 {
    @resemblances[index].compared >= @shown.size and @resemblances[index].is_recent(@first_recent)
  }

  claim if succeeds and (old self).knows(likeness) { @knows(likeness) }
  claim if succeeds and (old self).knows(likeness) {
    @known_worth(index, charge) == @worth(index, likeness)
      or (floor is some(lowest)
        and @worth(index, likeness) <= @known_worth(index, charge) <= lowest)
  }

  if @variety > 0.0 {
    @resemblances[index].catch_up(
      @candidates[index],
      @shown,
      @tally.start,
      @first_recent,
      @variety,
      charge,
      floor,
      likeness,
    )
  }

  prove if (old self).knows(likeness) {
    @resemblances[index].is_true(@candidates[index].item, @shown, @first_recent, likeness)
  }

  proof known_worth_is_a_bound(self, index, likeness)
}

// Gives the next position to a candidate.
fn Draft.place<Item: Owned + Copy>(edit self, index: Size) {
  proved require @waiting.has(index), @shown.size < @tally.end, @can_take(index)

  claim never panics
  claim identical(@shown, old @shown + [@candidates[index]])
  claim @tally.extends(old @tally) and @pricing.tally.extends(old @pricing.tally)
  claim every other: Size {
    @waiting.has(other) == (other != index and (old @waiting).has(other))
  }

  claim identical(@setting(), (old self).setting())
  claim every other: Size {
    other == index or @is_free(other) == (old self).is_free(other)
  }

  claim @tally.stays_full(old @tally)
  claim if (old self).is_plain() { @is_plain() }
  claim if (old self).is_seated() or (old self).is_seated_after(@shown) { @is_seated() }

  added = @breaches_by(index)
  proof breaches_grow(@breaches, added, @tally.limits, @shown, @candidates[index], @tally.start)
  concessions = @concessions_by(index)
  proof concessions_are_real(self, index, concessions)
  proof concessions_grow(
    @concessions,
    concessions,
    @pricing.preferences,
    @shown,
    @candidates[index],
    @tally.start,
    @lookback,
  )
  @breaches.append(added)
  @concessions.append(concessions)

  // A held candidate is already counted at its seat.
  if @seating.seats[index] is not none {
    _ = @seating.release(index)
  } else {
    @tally.add(index, @candidates, @shown.size)
    @pricing.tally.add(index, @candidates, @shown.size)
  }

  proof seats_outlast_pick(old self, @seating, index)
  @waiting = proof_only(@waiting.without(@waiting.find(index) else 0))
  @shown.push(@candidates[index])
  @first_recent = first_recent_at(@shown.size, @lookback)
}

// The limits that a candidate breaks by going in the next position.
fn Draft.breaches_by(self, index: Size) -> List<Breach> {
  proved require index < @candidates.size

  spec entry = @candidates[index]
  claim every breach in result {
    is_real_breach(breach, @tally.limits, entry, @shown, @tally.start)
  }

  claim are_reported(result, @tally.limits, entry, @shown, @tally.start)

  proof breaches_are_real(self, index)
  position = @shown.size
  var breaches = List<Breach>()
  for at, number in @tally.buckets_of[index] {
    invariant every breach in breaches {
      is_real_breach(breach, @tally.limits, entry, @shown, @tally.start)
    }

    invariant every done in @tally.buckets_of[index][..at] {
      if @tally.is_broken(done, position) {
        any breach in breaches {
          breach.position == position
            and breach.limit == @tally.buckets[done].limit
            and breach.group == @tally.buckets[done].group
        }
      }
    }

    if @tally.is_breach(number, position) {
      bucket = @tally.buckets[number]
      breaches.push(Breach {
        position,
        id: @candidates[index].id,
        limit: bucket.limit,
        group: bucket.group,
      })
    }
  }

  breaches
}

// The preferences that a candidate is over by going in the next position.
fn Draft.concessions_by(self, index: Size) -> List<Concession> {
  proved require index < @candidates.size

  claim never panics
  claim @are_concessions_of(result, index, @pricing.tally.buckets_of[index])

  position = @shown.size
  var concessions = List<Concession>()
  for at, number in @pricing.tally.buckets_of[index] {
    invariant @are_concessions_of(concessions, index, @pricing.tally.buckets_of[index][..at])

    amount = @pricing.tally.overrun(number, position, Window.before(position, @first_recent))
    if amount > 0 {
      concessions.push(Concession {
        position,
        id: @candidates[index].id,
        preference: @pricing.preference_of(number),
        group: @pricing.tally.buckets[number].group,
        amount,
      })
    }
  }

  concessions
}
