// Shows that skipping comparisons never changes which candidate has the greatest worth.

part of varied

// It speaks only of the first `count` picks, if there are any.
spec fn Resemblance.is_within(self, count: Int) -> Bool {
  @position <= @compared <= count and @position < max(count, 1)
}

// It doesn't rest on a forgotten pick.
spec fn Resemblance.is_recent(self, forgotten: Int) -> Bool {
  @position >= forgotten or @likeness == 0.0
}

// This is the item's likeness to the pick that it names, and none of the recent picks that it has
// been compared with is more alike.
spec fn Resemblance.is_true<Item: Owned, E>(
  self,
  item: Item,
  shown: [Candidate<Item>],
  forgotten: Int,
  likeness: fn(Item, Item) -> F64 fails E,
) -> Bool {
  opaque

  @compared <= shown.size
    and @likeness.is_finite()
    and @likeness >= 0.0
    and (every at in 0..@compared {
      at < forgotten or likeness_of(item, shown[at].item, likeness) <= @likeness
    })
    and (@likeness == 0.0
      or (@position < @compared
        and likeness_of(item, shown[@position].item, likeness) == @likeness))
}

spec fn are_true<Item: Owned, E>(
  resemblances: [Resemblance],
  candidates: [Candidate<Item>],
  shown: [Candidate<Item>],
  forgotten: Int,
  likeness: fn(Item, Item) -> F64 fails E,
) -> Bool {
  opaque

  resemblances.size == candidates.size and every index, resemblance in resemblances {
    resemblance.is_true(candidates[index].item, shown, forgotten, likeness)
  }
}

spec fn Draft.knows<Item: Owned, E>(self, likeness: fn(Item, Item) -> F64 fails E) -> Bool {
  are_true(@resemblances, @candidates, @shown, @forgotten, likeness)
}

// What a candidate would be found to be worth, if it were compared with every recent pick.
spec fn Draft.worth<Item: Owned, E>(
  self,
  index: Size,
  likeness: fn(Item, Item) -> F64 fails E,
) -> F64 {
  if index >= @candidates.size { return 0.0 }
  marginal_relevance(@candidates[index], @variety, recent(@shown, @lookback), likeness)
    - @charge_of(index)
}

// The chosen candidate is worth more than the other, or wins a tie with it.
spec fn Draft.prefers<Item: Owned, E>(
  self,
  chosen: Size,
  other: Size,
  likeness: fn(Item, Item) -> F64 fails E,
) -> Bool {
  chosen == other
    or @worth(chosen, likeness) > @worth(other, likeness)
    or (@worth(chosen, likeness) == @worth(other, likeness)
      and outranks(@candidates, chosen, other))
}

// The bid is one of these candidates', and none of them would strain the limits less.
spec fn Draft.leads(self, bid: Bid, bidders: [Size]) -> Bool {
  bidders.has(bid.index)
    and bid.strain == @strain_of(bid.index)
    and every other in bidders { bid.strain <= @strain_of(other) }
}

// The chosen candidate strains the limits less than the other, or as much and is preferred. One
// that has a seat doesn't compete.
spec fn Draft.wins_over<Item: Owned, E>(
  self,
  chosen: Size,
  other: Size,
  likeness: fn(Item, Item) -> F64 fails E,
) -> Bool {
  not @is_free(other)
    or @strain_of(chosen) < @strain_of(other)
    or (@strain_of(chosen) == @strain_of(other) and @prefers(chosen, other, likeness))
}

// The candidate has a seat, or it wins over all the others.
spec fn Draft.wins<Item: Owned, E>(
  self,
  chosen: Size,
  likeness: fn(Item, Item) -> F64 fails E,
) -> Bool {
  not @is_free(chosen) or every other in @waiting { @wins_over(chosen, other, likeness) }
}

proof fn strains_are_measured<Item: Owned>(draft: Draft<Item>) {
  claim every index in draft.waiting {
    draft.tally.is_measured_by(
      draft.strain_of(index),
      draft.tally.buckets_of[index],
      draft.shown.size,
    )
  }
}

// Rounding never lets a greater likeness cost less.
proof fn penalty_grows(score: F64, variety: Variety, less: F64, more: F64) {
  require score.is_finite(), more.is_finite(), 0.0 <= less <= more
  claim score - variety * more <= score - variety * less <= score
  claim if less == more or variety == 0.0 { score - variety * more == score - variety * less }
}

// Nor does it let a charge raise a worth, or change which of two is the greater.
proof fn charge_keeps_order(less: F64, more: F64, charge: F64) {
  require less <= more < F64.infinity(), charge >= 0.0
  claim less - charge <= more - charge <= more
  claim if less == more { less - charge == more - charge }
  claim if charge == 0.0 { less - charge == less }
}

proof fn no_likeness_costs_nothing(score: F64, variety: Variety, charge: F64) {
  require score.is_finite(), charge >= 0.0
  claim score - variety * 0.0 - charge == score - charge
}

proof fn resemblance_is_a_bound<Item: Owned, E>(
  closest: Resemblance,
  item: Item,
  shown: [Candidate<Item>],
  lookback: Size?,
  likeness: fn(Item, Item) -> F64 fails E,
) {
  spec forgotten = forgotten_count(shown.size, lookback)
  spec picks = recent(shown, lookback)

  require closest.is_true(item, shown, forgotten, likeness)

  claim if closest.is_recent(forgotten) {
    closest.likeness <= greatest_likeness(item, picks, likeness)
  }

  claim if closest.compared == shown.size {
    closest.likeness >= greatest_likeness(item, picks, likeness)
  }
}

proof fn known_worth_is_a_bound<Item: Owned, E>(
  draft: Draft<Item>,
  index: Size,
  likeness: fn(Item, Item) -> F64 fails E,
) {
  require index < draft.candidates.size
  claim if draft.knows(likeness) {
    draft.worth(index, likeness)
        <= draft.known_worth(index, draft.charge_of(index))
        <= draft.candidates[index].score
      and if draft.variety == 0.0
          or (draft.resemblances[index].compared == draft.shown.size
            and draft.resemblances[index].is_recent(draft.forgotten)) {
              draft.worth(index, likeness) == draft.known_worth(index, draft.charge_of(index))
            }
  } by {
    candidate = draft.candidates[index]
    closest = draft.resemblances[index]
    known = if closest.position < draft.forgotten { 0.0 } else { closest.likeness }
    prove closest.is_true(candidate.item, draft.shown, draft.forgotten, likeness)
    resemblance_is_a_bound(closest, candidate.item, draft.shown, draft.lookback, likeness)
    no_likeness_costs_nothing(candidate.score, draft.variety, draft.charge_of(index))
    penalty_grows(
      candidate.score,
      draft.variety,
      known,
      greatest_likeness(candidate.item, recent(draft.shown, draft.lookback), likeness),
    )
    charge_keeps_order(
      marginal_relevance(candidate, draft.variety, recent(draft.shown, draft.lookback), likeness),
      candidate.score - draft.variety * known,
      draft.charge_of(index),
    )
  }
}

proof fn worth_is_at_most_score<Item: Owned, E>(
  draft: Draft<Item>,
  likeness: fn(Item, Item) -> F64 fails E,
) {
  claim every index, candidate in draft.candidates {
    draft.worth(index, likeness) <= candidate.score
  } by {
    penalty_grows(
      candidate.score,
      draft.variety,
      0.0,
      greatest_likeness(candidate.item, recent(draft.shown, draft.lookback), likeness),
    )
    charge_keeps_order(
      marginal_relevance(candidate, draft.variety, recent(draft.shown, draft.lookback), likeness),
      candidate.score,
      draft.charge_of(index),
    )
  }
}

proof fn worth_is_real<Item: Owned, E>(
  draft: Draft<Item>,
  index: Size,
  likeness: fn(Item, Item) -> F64 fails E,
) {
  require index < draft.candidates.size
  claim identical(
    draft.worth(index, likeness),
    draft.setting().worth(draft.candidates[index], draft.shown, draft.seating.holders, likeness),
  )

  charge_is_real(draft, index, draft.pricing.preferences.size)
}

// A leader that fits, and is worth another's score, wins over that one and all behind it.
proof fn none_later_wins<Item: Owned, E>(
  draft: Draft<Item>,
  leader: Size,
  from: Size,
  likeness: fn(Item, Item) -> F64 fails E,
) {
  require outranks(draft.candidates, leader, from), draft.strain_of(leader) <= Strain {}
  claim every other in draft.waiting { draft.strain_of(leader) <= draft.strain_of(other) }

  claim if draft.worth(leader, likeness) >= draft.candidates[from].score {
    every other in draft.waiting {
      outranks(draft.candidates, other, from) or draft.wins_over(leader, other, likeness)
    }
  }

  worth_is_at_most_score(draft, likeness)
}

proof fn choice_is_best<Item: Owned, E>(
  draft: Draft<Item>,
  chosen: Size,
  likeness: fn(Item, Item) -> F64 fails E,
) {
  require draft.waiting.has(chosen), draft.is_seated()
  claim if draft.wins(chosen, likeness) {
    draft.setting().is_best(draft.candidates[chosen], draft.shown, likeness)
  } by {
    setting = draft.setting()
    prove every index, other in draft.candidates {
      if draft.is_free(chosen)
          and index != chosen
          and setting.is_free(index, draft.shown)
          and setting.fits_all(other.groups, draft.shown, draft.seating.holders) {
        ours = setting.worth(draft.candidates[chosen], draft.shown, draft.seating.holders, likeness)
        theirs = setting.worth(other, draft.shown, draft.seating.holders, likeness)
        ours > theirs or (ours == theirs and outranks(draft.candidates, chosen, index))
      }
    } by {
      fit_is_real(draft, index)

      // For both, the worth that the draft compared is the one that the claim speaks of.
      worth_is_real(draft, index, likeness)
      worth_is_real(draft, chosen, likeness)
      prove draft.waiting.has(index) and draft.is_free(index)
      prove draft.wins_over(chosen, index, likeness) and draft.strain_of(index) == Strain {}
    }
  }
}

proof fn no_variety_costs_nothing(score: F64, variety: Variety, likeness: F64) {
  require score.is_finite(), likeness.is_finite(), variety == 0.0
  claim score - variety * likeness == score
}

// With variety off, worth is the score less the charge.
proof fn worth_without_variety<Item: Owned, E>(
  setting: Setting<Item>,
  candidate: Candidate<Item>,
  before: [Candidate<Item>],
  seats: Map<Size, Size>,
  likeness: fn(Item, Item) -> F64 fails E,
) {
  require setting.variety == 0.0, candidate.score.is_finite()

  spec charge = setting.charge(setting.preferences, candidate.groups, before, seats)
  claim setting.worth(candidate, before, seats, likeness) == candidate.score - charge
  claim candidate.score - charge <= candidate.score

  relevance =
    marginal_relevance(candidate, setting.variety, recent(before, setting.lookback), likeness)
  no_variety_costs_nothing(
    candidate.score,
    setting.variety,
    greatest_likeness(candidate.item, recent(before, setting.lookback), likeness),
  )
  charge_keeps_order(relevance, candidate.score, charge)
}

proof fn best_is_within_charges<Item: Owned, E>(
  setting: Setting<Item>,
  entry: Candidate<Item>,
  before: [Candidate<Item>],
  likeness: fn(Item, Item) -> F64 fails E,
) {
  require setting.variety == 0.0, has_finite_scores(setting.candidates)
  require setting.is_best(entry, before, likeness)
  claim setting.is_within_charges(entry, before)

  prove every seats: Map<Size, Size> {
    every other in setting.candidates {
      worth = setting.worth(other, before, seats, likeness)
      worth == other.score - setting.charge(setting.preferences, other.groups, before, seats)
        and worth <= other.score
    }
  } by {
    worth_without_variety(setting, other, before, seats, likeness)
  }
}

proof fn best_are_within_charges<Item: Owned, E>(
  setting: Setting<Item>,
  shown: [Candidate<Item>],
  likeness: fn(Item, Item) -> F64 fails E,
) {
  require has_finite_scores(setting.candidates)
  claim if setting.variety == 0.0 and setting.are_best(shown, likeness) {
    setting.are_within_charges(shown)
  } by {
    prove every position in setting.start..shown.size {
      setting.is_within_charges(shown[position], shown[..position])
    } by {
      best_is_within_charges(setting, shown[position], shown[..position], likeness)
    }
  }
}

proof fn truth_lasts<Item: Owned, E>(
  resemblances: [Resemblance],
  candidates: [Candidate<Item>],
  shown: [Candidate<Item>],
  entry: Candidate<Item>,
  lookback: Size?,
  likeness: fn(Item, Item) -> F64 fails E,
) {
  claim if are_true(
    resemblances,
    candidates,
    shown,
    forgotten_count(shown.size, lookback),
    likeness,
  ) {
    are_true(
      resemblances,
      candidates,
      shown + [entry],
      forgotten_count(shown.size + 1, lookback),
      likeness,
    )
  }
}
