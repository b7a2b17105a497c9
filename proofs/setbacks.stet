// Shows that the setbacks are those of the candidates that were overtaken.

part of varied

// There's a setback for just the candidates that have been overtaken, from the first time.
spec fn are_noted<Item: Owned>(
  setbacks: [Setback?],
  candidates: [Candidate<Item>],
  shown: [Candidate<Item>],
  start: Size,
) -> Bool {
  opaque

  every index, noted in setbacks {
    (if noted is some(setback) {
      setback.position >= start and is_overtaken(candidates, index, shown, setback.position)
    } else {
      true
    })
      and every position in start..shown.size {
        if is_overtaken(candidates, index, shown, position) {
          noted is some(first) and first.position <= position
        }
      }
  }
}

spec fn Draft.has_notes(self) -> Bool { are_noted(@setbacks, @candidates, @shown, @tally.start) }

// These candidates have a setback now, which dates from this position unless they had one earlier.
// No other has changed.
spec fn are_passed_over(
  indexes: [Size],
  earlier: [Setback?],
  now: [Setback?],
  position: Int,
) -> Bool {
  now.size == earlier.size and every index in 0..now.size {
    if indexes.has(index) {
      now[index] is some(setback)
        and setback.position
          == (if earlier[index] is some(first) { Int(first.position) } else { position })
    } else {
      identical(now[index], earlier[index])
    }
  }
}

// A candidate without a seat needs one of these to be given a reason.
spec fn Setback.has_cause(self, buckets: [Size], priced_buckets: [Size]) -> Bool {
  @is_behind_pin
    or @resemblance is not none
    or (any number in @full_buckets { buckets.has(number) })
    or any number in @charged_buckets { priced_buckets.has(number) }
}

proof fn notes_grow<Item: Owned>(
  earlier: [Setback?],
  now: [Setback?],
  losers: [Size],
  candidates: [Candidate<Item>],
  shown: [Candidate<Item>],
  entry: Candidate<Item>,
  start: Size,
) {
  require start <= shown.size,
    now.size == candidates.size,
    are_passed_over(losers, earlier, now, shown.size)
  require every index in 0..candidates.size {
    if overtakes(entry, candidates, index, shown) {
      losers.has(index) or earlier[index] is not none
    } else {
      not losers.has(index)
    }
  }

  require are_noted(earlier, candidates, shown, start)
  claim are_noted(now, candidates, shown + [entry], start)
}

// Whatever was overtaken on a page wasn't on an earlier one.
proof fn overtaken_were_unseen<Item: Owned>(
  candidates: [Candidate<Item>],
  shown: [Candidate<Item>],
  start: Size,
) {
  require start <= shown.size
  claim every position in start..shown.size {
    every index, candidate in candidates {
      if is_overtaken(candidates, index, shown, position) {
        not has_id(shown[..start], candidate.id)
      }
    }
  }
}

// Each of the setback's causes makes a true reason.
spec fn Setback.is_true<Item: Owned, E>(
  self,
  index: Size,
  setting: Setting<Item>,
  buckets: [Bucket],
  pricing: Pricing,
  shown: [Candidate<Item>],
  likeness: fn(Item, Item) -> F64 fails E,
) -> Bool {
  opaque

  (not @is_behind_pin or setting.is_reason(:behind_pin, index, shown, likeness))
    and (if @resemblance is some(closest) {
      closest.position < shown.size
        and setting.is_reason(
          :resembles(shown[closest.position].id, closest.likeness),
          index,
          shown,
          likeness,
        )
    } else {
      true
    })
    and (every number in @charged_buckets {
      number < pricing.tally.buckets.size
        and setting.is_reason(pricing.reason_of(number), index, shown, likeness)
    })
    and every number in @full_buckets {
      number < buckets.size
        and setting.is_reason(
          :would_break(buckets[number].limit, buckets[number].group),
          index,
          shown,
          likeness,
        )
    }
}

spec fn Draft.has_true_setbacks<Item: Owned, E>(
  self,
  shown: [Candidate<Item>],
  likeness: fn(Item, Item) -> F64 fails E,
) -> Bool {
  every index, noted in @setbacks {
    if noted is some(setback) {
      setback.is_true(index, @setting(), @tally.buckets, @pricing, shown, likeness)
    }
  }
}

proof fn reasons_grow<Item: Owned, E>(
  setting: Setting<Item>,
  index: Size,
  shown: [Candidate<Item>],
  entry: Candidate<Item>,
  likeness: fn(Item, Item) -> F64 fails E,
) {
  require setting.start <= shown.size
  claim every reason: Reason {
    if setting.is_reason(reason, index, shown, likeness)
        or (overtakes(entry, setting.candidates, index, shown)
          and setting.holds_back(reason, index, shown, likeness)) {
      setting.is_reason(reason, index, shown + [entry], likeness)
    }
  }
}

proof fn setbacks_stay_true<Item: Owned, E>(
  draft: Draft<Item>,
  entry: Candidate<Item>,
  likeness: fn(Item, Item) -> F64 fails E,
) {
  claim every index, noted in draft.setbacks {
    if noted is some(setback)
        and setback.is_true(
          index,
          draft.setting(),
          draft.tally.buckets,
          draft.pricing,
          draft.shown,
          likeness,
        ) {
      setback.is_true(
        index,
        draft.setting(),
        draft.tally.buckets,
        draft.pricing,
        draft.shown + [entry],
        likeness,
      )
    }
  } by {
    reasons_grow(draft.setting(), index, draft.shown, entry, likeness)
  }
}

proof fn full_buckets_hold_back<Item: Owned, E>(
  draft: Draft<Item>,
  index: Size,
  likeness: fn(Item, Item) -> F64 fails E,
) {
  require index < draft.candidates.size
  claim every number in draft.tally.buckets_of[index] {
    number < draft.tally.buckets.size
      and (not draft.is_seated()
        or draft.tally.has_room(number, draft.shown.size)
        or draft.setting().holds_back(
          :would_break(draft.tally.buckets[number].limit, draft.tally.buckets[number].group),
          index,
          draft.shown,
          likeness,
        ))
  } by {
    bucket = draft.tally.buckets[number]
    prove every group in draft.candidates[index].groups {
      if bucket.limit.is_about(group.0) and bucket.group == group.1 {
        draft.tally.has_room(number, draft.shown.size)
          == draft.setting().has_room(bucket.limit, group, draft.shown, draft.seating.holders)
      }
    } by {
      room_is_real(draft, number, group)
    }
  }
}

proof fn charges_hold_back<Item: Owned, E>(
  draft: Draft<Item>,
  index: Size,
  likeness: fn(Item, Item) -> F64 fails E,
) {
  require index < draft.candidates.size
  claim every number in draft.pricing.tally.buckets_of[index] {
    if draft.is_seated() and draft.pricing.charges(number, draft.forgotten, draft.shown.size) {
      draft.setting().holds_back(draft.pricing.reason_of(number), index, draft.shown, likeness)
    }
  } by {
    bucket = draft.pricing.tally.buckets[number]
    prove every group in draft.candidates[index].groups {
      if bucket.limit.is_about(group.0) and bucket.group == group.1 {
        draft.setting().overrun(bucket.limit, group, draft.shown, draft.seating.holders) > 0
      }
    } by {
      overrun_is_real(draft, number, group)
    }
  }
}

proof fn seat_holds_back<Item: Owned, E>(
  draft: Draft<Item>,
  index: Size,
  likeness: fn(Item, Item) -> F64 fails E,
) {
  require index < draft.candidates.size, draft.seating.holders.has(draft.shown.size)
  claim if draft.is_seated() {
    draft.setting().holds_back(:behind_pin, index, draft.shown, likeness)
  }
}

proof fn loss_needs_likeness(score: F64, variety: Variety, likeness: F64, charge: F64) {
  require score.is_finite(), likeness.is_finite()
  claim if variety == 0.0 or likeness == 0.0 {
    variety * likeness == 0.0 and (charge != 0.0 or score - variety * likeness - charge == score)
  }
}

// A candidate that loses to one further down, fits as well and has no charge, must resemble a
// recent pick.
proof fn resemblance_holds_back<Item: Owned, E>(
  draft: Draft<Item>,
  index: Size,
  winner: Size,
  likeness: fn(Item, Item) -> F64 fails E,
) {
  require outranks(draft.candidates, index, winner)

  spec closest = draft.resemblances[index]
  claim if draft.knows(likeness)
      and draft.prefers(winner, index, likeness)
      and (draft.charge_of(index) == 0.0 or draft.variety * closest.likeness > 0.0)
      and (draft.variety == 0.0
        or (closest.compared == draft.shown.size and closest.is_recent(draft.forgotten))) {
    closest.position < draft.shown.size
      and draft.setting().holds_back(
        :resembles(draft.shown[closest.position].id, closest.likeness),
        index,
        draft.shown,
        likeness,
      )
  } by {
    worth_is_at_most_score(draft, likeness)
    known_worth_is_a_bound(draft, index, likeness)
    prove closest.is_true(draft.candidates[index].item, draft.shown, draft.forgotten, likeness)
    loss_needs_likeness(
      draft.candidates[index].score,
      draft.variety,
      closest.likeness,
      draft.charge_of(index),
    )
    prove draft.variety != 0.0 and closest.likeness != 0.0
    prove identical(
      recent(draft.shown, draft.lookback)[closest.position - draft.forgotten],
      draft.shown[closest.position],
    )
  }
}

// The reason comes from the candidate's pin, or from its setback.
spec fn Draft.gives(self, reason: Reason, index: Size) -> Bool {
  index < @candidates.size and @setbacks[index] is some(setback) and match reason {
    :pinned_at(position) =>
      position >= @tally.start and pinned_position(@pins, @candidates[index].id) == position
    :would_break(limit, group) => any number in setback.full_buckets {
      number < @tally.buckets.size
        and @tally.buckets[number].limit == limit
        and @tally.buckets[number].group == group
    }
    :charged_for(_, _) => any number in setback.charged_buckets {
      identical(@pricing.reason_of(number), reason)
    }
    :resembles(id, likeness) => setback.resemblance is some(closest)
      and closest.position < @shown.size
      and @shown[closest.position].id == id
      and identical(closest.likeness, likeness)
    :behind_pin => setback.is_behind_pin
  }
}

spec fn Draft.gives_all(self, demotion: Demotion) -> Bool {
  any index, candidate in @candidates {
    candidate.id == demotion.id and every reason in demotion.reasons { @gives(reason, index) }
  }
}

proof fn given_reasons_are_true<Item: Owned, E>(
  draft: Draft<Item>,
  demotions: [Demotion],
  likeness: fn(Item, Item) -> F64 fails E,
) {
  require draft.has_notes(), every demotion in demotions { draft.gives_all(demotion) }
  claim if draft.has_true_setbacks(draft.shown, likeness) {
    draft.setting().are_justified(demotions, draft.shown, likeness)
  }
}
