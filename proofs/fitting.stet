// Shows that what fits by the tally fits by the entries and the seats.

part of varied

proof fn room_is_real<Item: Owned>(draft: Draft<Item>, number: Size, group: Group) {
  require number < draft.tally.buckets.size
  require draft.tally.buckets[number].limit.is_about(group.0),
    draft.tally.buckets[number].group == group.1
  claim draft.tally.has_room(number, draft.shown.size) == draft.setting()
    .has_room(draft.tally.buckets[number].limit, group, draft.shown, draft.seating.holders)

  positions = draft.tally.buckets[number].positions
  seats = draft.seating.holders
  bucket_is_exact(draft.tally, number, group, draft.shown, seats, draft.candidates)
  count_in_range(
    positions,
    draft.tally.start,
    draft.tally.end,
    at => has_member(at, group, draft.shown, seats, draft.candidates),
  )
  count_in_range(
    positions,
    0,
    draft.list_end,
    at => has_member(at, group, draft.shown, seats, draft.candidates),
  )
  prove every at in positions { at < draft.list_end }
  prove positions.count(at => 0 <= at < draft.list_end) == positions.size
  cases draft.tally.buckets[number].limit
}

proof fn fit_is_real<Item: Owned>(draft: Draft<Item>, index: Size) {
  require index < draft.candidates.size
  claim draft.tally.fits_caps(draft.tally.buckets_of[index], draft.shown.size)
    == draft.setting().fits_caps(draft.candidates[index].groups, draft.shown, draft.seating.holders)
  claim draft.tally.fits_all(draft.tally.buckets_of[index], draft.shown.size)
    == draft.setting().fits_all(draft.candidates[index].groups, draft.shown, draft.seating.holders)

  prove draft.tally.lists(draft.tally.buckets_of[index], draft.candidates[index].groups)
  prove every number, bucket in draft.tally.buckets {
    every group in draft.candidates[index].groups {
      if bucket.limit.is_about(group.0) and bucket.group == group.1 {
        draft.tally.has_room(number, draft.shown.size)
          == draft.setting().has_room(bucket.limit, group, draft.shown, draft.seating.holders)
      }
    }
  } by {
    room_is_real(draft, number, group)
  }
}

proof fn broken_cap_is_real<Item: Owned>(draft: Draft<Item>, index: Size) {
  require index < draft.candidates.size
  claim draft.tally.has_broken_cap(draft.tally.buckets_of[index], draft.shown.size) == breaks_a_cap(
    draft.candidates[index].groups,
    draft.tally.limits,
    draft.shown,
    draft.tally.start,
  )

  prove draft.tally.lists(draft.tally.buckets_of[index], draft.candidates[index].groups)

  breaches_are_real(draft, index)
}

proof fn choice_is_fair<Item: Owned>(draft: Draft<Item>, chosen: Size) {
  require draft.is_seated(), draft.is_usual(chosen) or draft.saves_caps(chosen)
  claim draft.setting().is_fair(draft.candidates[chosen], draft.shown)

  fit_is_real(draft, chosen)
  if draft.is_free(chosen) {
    seats = draft.seating.holders
    setting = draft.setting()
    entry = draft.candidates[chosen]
    prove every index, other in draft.candidates {
      if setting.is_free(index, draft.shown) {
        (setting.fits_caps(entry.groups, draft.shown, seats)
            or not setting.fits_caps(other.groups, draft.shown, seats))
          and (setting.fits_all(entry.groups, draft.shown, seats)
            or not setting.fits_all(other.groups, draft.shown, seats))
      }
    } by {
      fit_is_real(draft, index)
    }
  }
}

// If the next position is nobody's seat, there are fewer seats left than candidates.
proof fn some_candidate_is_free<Item: Owned>(draft: Draft<Item>) {
  require not draft.waiting.is_empty() and not draft.seating.holders.has(draft.shown.size)
  claim any index in draft.waiting { draft.is_free(index) }

  if every index in draft.waiting { not draft.is_free(index) } {
    pigeonhole_in_range(
      draft.waiting,
      index => Int((draft.seating.seats.get(index) else none) else 0),
      draft.shown.size + 1,
      draft.list_end,
    )
  }
}
