// Fills a page, one position at a time.

part of varied

// A page that's being filled. An "index" is a place in `candidates`, and a "position" is a place
// in `shown`.
type Draft<Item: Owned> {
  candidates: [Candidate<Item>],
  variety: Variety,
  lookback: Size?,
  // How many entries are forgotten at the next position, which is also the position of the first
  // recent one. It's kept since every bid asks.
  forgotten: Size,
  pins: ProofOnly<List<Pin>>,
  // The earlier pages, and then this one so far.
  shown: List<Candidate<Item>>,
  // The indexes of the candidates that are left, most relevant first. The code goes by `queue`.
  waiting: ProofOnly<List<Size>>,
  queue: Queue,
  // Where the list would end, once they had all been shown.
  list_end: Size,
  seating: Seating,
  tally: Tally,
  pricing: Pricing,
  // These two have an item for each index.
  resemblances: List<Resemblance>,
  setbacks: List<Setback?>,
  breaches: List<Breach> = [],
  concessions: List<Concession> = [],
}
  claim has_distinct_ids(@candidates) and has_distinct_ids(@shown)
  claim has_finite_scores(@candidates) and is_ranked(@waiting, @candidates)
  // The candidates that are waiting are exactly those that haven't been shown, once each.
  claim every index in @waiting {
    index < @candidates.size and not has_id(@shown, @candidates[index].id)
  }
  claim every index, candidate in @candidates {
    has_id(@shown, candidate.id) or @waiting.has(index)
  }
  claim every a in 0..@waiting.size {
    every b in 0..a { @waiting[a] != @waiting[b] }
  }
  claim @forgotten == forgotten_count(@shown.size, @lookback)
  claim @list_end == @shown.size + @waiting.size and @tally.end <= @list_end
  claim every at in @tally.start..@shown.size {
    any candidate in @candidates { identical(@shown[at], candidate) }
  }
  // A candidate that has a seat is waiting, and its seat is still to come.
  claim @seating.seats.size == @candidates.size
  claim every position, index in @seating.holders {
    index < @candidates.size
      and @shown.size <= position < @list_end
      and @waiting.has(index)
      and pinned_position(@pins, @candidates[index].id) >= @tally.start
  }
  // Both tallies are of this page, and they and the reports agree with the entries.
  claim @tally.start <= @shown.size <= @tally.end
  claim @pricing.tally.start == @tally.start and @pricing.tally.end == @tally.end
  claim @tally.agrees_with(@shown, @seating.holders, @candidates)
    and @pricing.tally.agrees_with(@shown, @seating.holders, @candidates)
  claim are_breaches(@breaches, @tally.limits, @shown, @tally.start)
  claim are_concessions(@concessions, @pricing.preferences, @shown, @tally.start, @lookback)
  // Whatever has been passed over will be given a reason.
  claim @setbacks.size == @candidates.size
  claim every index, noted in @setbacks {
    if noted is some(setback) {
      pinned_position(@pins, @candidates[index].id) >= @tally.start
        or setback.has_cause(@tally.buckets_of[index], @pricing.tally.buckets_of[index])
    }
  }
  // A resemblance names a pick, once there is one.
  claim @resemblances.size == @candidates.size
  claim every resemblance in @resemblances { resemblance.is_within(@shown.size) }
  claim every noted in @setbacks {
    if noted is some(setback) and setback.resemblance is some(closest) {
      closest.position < max(@shown.size, 1)
    }
  }

fn Draft.new(
  candidates: [Candidate<Item>],
  rules: Rules,
  take shown: List<Candidate<Item>>,
) -> Draft<Item> {
  proved require has_distinct_ids(candidates), has_distinct_ids(shown), are_consistent(rules.pins)
  proved require has_finite_scores(candidates)

  claim never panics
  claim result.waiting.size == unseen_count(candidates, old shown)
  claim result.tally.limits == rules.limits and result.tally.start == old shown.size
  claim identical(result.pricing.preferences, rules.preferences)
  claim result.tally.end == old shown.size + min(rules.page_size, result.waiting.size)
  claim every resemblance in result.resemblances { resemblance == Resemblance {} }
  claim every setback in result.setbacks { setback is none }
  claim are_unseen(result.waiting, candidates, old shown)
  claim if rules.are_plain() { result.is_plain() }
  claim are_missed(result.seating.missed, rules.pins, candidates, old shown)
  claim identical(result.pins, rules.pins) and result.is_seated()
  claim result.is_queued() and result.ranks_the_unseen()

  waiting = rank_unseen(candidates, shown)
  seating = seat_pins(rules.pins, candidates, shown, waiting)
  end = shown.size + min(rules.page_size, waiting.size)
  tally = Tally.new(rules.limits, seating.holders, candidates, shown, end)
  pricing = Pricing.new(rules.preferences, seating.holders, candidates, shown, end)
  Draft {
    candidates,
    variety: rules.variety,
    lookback: rules.lookback,
    forgotten: count_forgotten(shown.size, rules.lookback),
    pins: proof_only(rules.pins),
    list_end: shown.size + waiting.size,
    shown,
    waiting: proof_only(waiting),
    queue: Queue.new(waiting, seating.seats),
    seating,
    tally,
    pricing,
    resemblances: List.filled(candidates.size, Resemblance {}),
    setbacks: List<Setback?>.filled(candidates.size, none),
  }
}

fn count_forgotten(position: Size, lookback: Size?) -> Size {
  claim result == forgotten_count(position, lookback)

  if lookback is some(count) { max(position - count, 0) } else { 0 }
}

// How many candidates are yet to be shown.
fn Draft.remaining(self) -> Size {
  claim never panics
  claim result == @waiting.size

  @list_end - @shown.size
}

// Fills each of the page's positions in turn.
fn Draft.fill_page<Item: Owned + Copy, E>(edit self, likeness: fn(Item, Item) -> F64 fails E)
    fails Problem | E {
  proved require @shown.size == @tally.start, @is_seated(), @is_queued()

  claim identical(@setting(), (old self).setting())
  claim if @variety == 0.0 or is_always_finite(likeness) { succeeds }
  claim if fails Problem.likeness_not_finite(_, id) { not has_id(old @shown, id) }
  claim if succeeds {
    @shown.size == @tally.end and identical(@shown[..@tally.start], old @shown)
  }

  claim if succeeds and (old self).is_sound() { @is_sound() }
  claim if succeeds and (old self).is_sound_for(likeness) { @is_sound_for(likeness) }
  claim if succeeds and (old self).is_plain() {
    are_most_relevant(@shown, @candidates, @tally.start)
  }

  for position in @tally.start..@tally.end {
    invariant @shown.size == position and identical(@shown[..@tally.start], old @shown)
    invariant identical(@setting(), (old self).setting()) and @is_seated() and @is_queued()

    // Each position keeps the promises that held before it.
    invariant if (old self).is_sound() { @is_sound() }
    invariant if (old self).is_sound_for(likeness) { @is_sound_for(likeness) }
    invariant if (old self).is_plain() {
      @is_plain() and are_most_relevant(@shown, @candidates, @tally.start)
    }

    // A refusal names an entry of this page, and no earlier page had that id.
    prove every earlier in old @shown { not @has_on_page(earlier.id) }
    @fill(likeness)
  }
}

// Fills the next position.
fn Draft.fill<Item: Owned + Copy, E>(edit self, likeness: fn(Item, Item) -> F64 fails E)
    fails Problem | E {
  proved require @shown.size < @tally.end, @is_seated(), @is_queued()

  claim identical(@setting(), (old self).setting())
  claim if succeeds { @is_seated() and @is_queued() }
  claim if @variety == 0.0 or is_always_finite(likeness) { succeeds }
  claim if fails Problem.likeness_not_finite(_, id) { (old self).has_on_page(id) }
  claim if succeeds { @shown.size == old @shown.size + 1 }
  claim if succeeds {
    identical(@shown[..@tally.start], (old @shown)[..@tally.start])
  }

  claim if succeeds and (old self).is_sound() { @is_sound() }
  claim if succeeds and (old self).is_sound_for(likeness) { @is_sound_for(likeness) }
  claim if succeeds
      and (old self).is_plain()
      and are_most_relevant(old @shown, @candidates, @tally.start) {
    @is_plain() and are_most_relevant(@shown, @candidates, @tally.start)
  }

  usual = @seating.holders.get(@shown.size) else @choose(likeness)
  winner = @cap_saver(usual) else usual
  proof winner_keeps_promises(self, usual, winner)
  proof winner_keeps_worth(self, winner, likeness)

  losers = @losers_to(winner)
  @pass_over(losers, winner, likeness)
  proof losers_are_noted(old @setbacks, self, losers, winner)

  spec unplaced = self
  @queue.remove(winner)
  if winner != usual { @unseat(winner) }
  @place(winner)
  proof records_outlast_pick(unplaced, self, winner, likeness)
  proof queue_outlasts_pick(unplaced, self, winner)
  @stir(winner)
}

// Gives the next position to a candidate.
fn Draft.place<Item: Owned + Copy>(edit self, index: Size) {
  proved require @waiting.has(index), @shown.size < @tally.end, @can_take(index)

  claim never panics
  claim identical(@shown, old @shown + [@candidates[index]])
  claim @tally.extends(old @tally) and @pricing.tally.extends(old @pricing.tally)
  claim every other: Size {
    @waiting.has(other) == (other != index and (old @waiting).has(other))
  }

  claim identical(@setting(), (old self).setting())
  claim every other: Size {
    other == index or @is_free(other) == (old self).is_free(other)
  }

  claim @tally.stays_full(old @tally)
  claim if (old self).is_plain() { @is_plain() }
  claim if (old self).is_seated() or (old self).is_seated_after(@shown) { @is_seated() }

  added = @breaches_by(index)
  proof breaches_grow(@breaches, added, @tally.limits, @shown, @candidates[index], @tally.start)
  concessions = @concessions_by(index)
  proof concessions_are_real(self, index, concessions)
  proof concessions_grow(
    @concessions,
    concessions,
    @pricing.preferences,
    @shown,
    @candidates[index],
    @tally.start,
    @lookback,
  )
  @breaches.append(added)
  @concessions.append(concessions)

  // A held candidate is already counted at its seat.
  if @seating.seats[index] is not none {
    _ = @seating.release(index)
  } else {
    @tally.add(index, @candidates, @shown.size)
    @pricing.tally.add(index, @candidates, @shown.size)
  }

  proof seats_outlast_pick(old self, @seating, index)
  @waiting = proof_only(@waiting.without(@waiting.find(index) else 0))
  @shown.push(@candidates[index])
  @forgotten = count_forgotten(@shown.size, @lookback)
}
