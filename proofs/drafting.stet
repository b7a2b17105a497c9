// The terms in which the draft's own functions say what they do.

part of varied

spec fn Draft.setting(self) -> Setting<Item> {
  Setting {
    candidates: @candidates,
    limits: @tally.limits,
    preferences: @pricing.preferences,
    variety: @variety,
    lookback: @lookback,
    pins: @pins,
    start: @tally.start,
    end: @tally.end,
    list_end: @list_end,
  }
}

// These are the indexes of just the candidates that haven't been shown.
spec fn are_unseen<Item: Owned>(
  indexes: [Size],
  candidates: [Candidate<Item>],
  shown: [Candidate<Item>],
) -> Bool {
  (every index in indexes {
    index < candidates.size and not has_id(shown, candidates[index].id)
  }) and every index, candidate in candidates { has_id(shown, candidate.id) or indexes.has(index) }
}

// These are indexes of candidates, and each outranks those after it.
spec fn is_ranked<Item: Owned>(indexes: [Size], candidates: [Candidate<Item>]) -> Bool {
  (every index in indexes { index < candidates.size }) and every a in 0..indexes.size {
    every b in 0..a { outranks(candidates, indexes[b], indexes[a]) }
  }
}

spec fn History.has_on_page(self, id: Str) -> Bool { has_id(@shown[@start..], id) }

spec fn Draft.has_on_page(self, id: Str) -> Bool { has_id(@shown[@tally.start..], id) }

// Nothing in the draft could move a candidate from its place by relevance.
spec fn Draft.is_plain(self) -> Bool {
  @variety == 0.0
    and cost_nothing(@pricing.preferences)
    and @seating.holders.is_empty()
    and (every seat in @seating.seats { seat is none })
    and (every buckets in @tally.buckets_of { buckets.is_empty() })
    and every resemblance in @resemblances { resemblance.likeness == 0.0 }
}

// The candidate is waiting, and is more relevant than the other.
spec fn Draft.is_ahead(self, index: Size, other: Size) -> Bool {
  @waiting.has(index) and outranks(@candidates, index, other)
}

// No position is reserved for this candidate.
spec fn Draft.is_free(self, index: Size) -> Bool {
  index < @seating.seats.size and index < @tally.buckets_of.size and @seating.seats[index] is none
}

spec fn Draft.strain_of(self, index: Size) -> Strain {
  if index >= @tally.buckets_of.size { return Strain {} }
  @tally.strain(@tally.buckets_of[index], @shown.size)
}

spec fn Draft.fits_caps(self, index: Size) -> Bool {
  index < @tally.buckets_of.size and @tally.fits_caps(@tally.buckets_of[index], @shown.size)
}

spec fn Draft.would_break_a_cap(self, index: Size) -> Bool {
  index < @tally.buckets_of.size and @tally.has_broken_cap(@tally.buckets_of[index], @shown.size)
}

// At the next position, the chosen candidate breaks a cap only if the other does, fits the caps if
// the other does, and fits all the limits if the other does.
spec fn Draft.fits_as_well(self, chosen: Size, other: Size) -> Bool {
  position = @shown.size
  chosen < @tally.buckets_of.size
    and other < @tally.buckets_of.size
    and (not @tally.has_broken_cap(@tally.buckets_of[chosen], position)
      or @tally.has_broken_cap(@tally.buckets_of[other], position))
    and (@tally.fits_caps(@tally.buckets_of[chosen], position)
      or not @tally.fits_caps(@tally.buckets_of[other], position))
    and (@tally.fits_all(@tally.buckets_of[chosen], position)
      or not @tally.fits_all(@tally.buckets_of[other], position))
}

// The candidate isn't pinned, and fits as well as any other that isn't.
spec fn Draft.is_fair_choice(self, chosen: Size) -> Bool {
  @waiting.has(chosen) and @is_free(chosen) and every other in @waiting {
    if @is_free(other) { @fits_as_well(chosen, other) }
  }
}

// No free candidate would strain the limits less than this one.
spec fn Draft.is_least_strained(self, chosen: Size) -> Bool {
  every other in @waiting {
    if @is_free(other) { @strain_of(chosen) <= @strain_of(other) }
  }
}

proof fn least_strain_is_fair<Item: Owned>(draft: Draft<Item>, chosen: Size) {
  require draft.waiting.has(chosen), draft.is_free(chosen), draft.is_least_strained(chosen)
  claim draft.is_fair_choice(chosen)
}

// The next position is the candidate's seat, or is nobody's and that's a fair choice.
spec fn Draft.is_usual(self, chosen: Size) -> Bool {
  @waiting.has(chosen)
    and if @seating.holders.get(@shown.size) is some(holder) {
      chosen == holder
    } else {
      @is_fair_choice(chosen)
    }
}

// The next position is the candidate's seat, or is nobody's and the candidate has none.
spec fn Draft.can_take(self, index: Size) -> Bool {
  if @seating.holders.get(@shown.size) is some(holder) { index == holder } else { @is_free(index) }
}

spec fn Setting.are_sound(self, shown: [Candidate<Item>]) -> Bool {
  @are_due(shown) and @are_fair(shown) and @are_unavoidable(shown) and @are_spread(shown)
}

// The promises about pins, limits and demotions hold for the positions so far.
spec fn Draft.is_sound(self) -> Bool { @setting().are_sound(@shown) and @has_notes() }

// So do those that depend on the likeness.
spec fn Draft.is_sound_for<Item: Owned, E>(self, likeness: fn(Item, Item) -> F64 fails E) -> Bool {
  @knows(likeness)
    and @setting().are_best(@shown, likeness)
    and @has_true_setbacks(@shown, likeness)
}

// With nothing to move a candidate, the first that's waiting keeps the order plain.
proof fn plain_order_grows<Item: Owned>(draft: Draft<Item>) {
  require not draft.waiting.is_empty()

  spec entry = draft.candidates[draft.waiting[0]]
  claim if are_most_relevant(draft.shown, draft.candidates, draft.tally.start) {
    are_most_relevant(draft.shown + [entry], draft.candidates, draft.tally.start)
  }
}
