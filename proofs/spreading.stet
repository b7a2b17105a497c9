// Shows that the least strain has the farthest repeat, of those that do as well on the caps.

part of varied

proof fn repeats_are_real<Item: Owned>(draft: Draft<Item>, index: Size, distance: Size) {
  require index < draft.candidates.size

  spec groups = draft.candidates[index].groups
  spec seats = draft.seating.holders
  claim (any number in draft.tally.buckets_of[index] {
    draft.tally.has_repeat_within(distance, number, draft.shown.size)
  }) == draft.setting().has_repeat_within(distance, groups, draft.shown, seats)

  prove draft.tally.lists(draft.tally.buckets_of[index], groups)
  prove every number, bucket in draft.tally.buckets {
    every group in groups {
      if bucket.limit.is_about(group.0) and bucket.group == group.1 {
        every at: Size {
          bucket.positions.has(at) == has_member(at, group, draft.shown, seats, draft.candidates)
        }
      }
    }
  } by {
    bucket_is_exact(draft.tally, number, group, draft.shown, seats, draft.candidates)
  }
}

// The bucket is this limit's, and is a full cap about one of these groups.
spec fn Tally.is_full_for(
  self,
  number: Size,
  limit_number: Int,
  groups: [Group],
  position: Int,
) -> Bool {
  @is_full_cap(number, position)
    and @buckets[number].limit_number == limit_number
    and any group in groups {
      @buckets[number].limit.is_about(group.0) and @buckets[number].group == group.1
    }
}

// Under one limit, a candidate has a full bucket for each different group that there's no room for.
proof fn full_buckets_match_groups<Item: Owned>(
  draft: Draft<Item>,
  index: Size,
  limit_number: Size,
  count: Size,
) {
  require index < draft.candidates.size, limit_number < draft.tally.limits.size
  require count <= draft.candidates[index].groups.size

  spec groups = draft.candidates[index].groups
  spec limit = draft.tally.limits[limit_number]
  spec numbers = draft.tally.buckets_of[index]
  spec position = draft.shown.size

  decreases count

  claim numbers.count(
    number => draft.tally.is_full_for(number, limit_number, groups[..count], position)
  )
    == range_list(0, count).count(
      at => draft.setting().is_over_for(limit, groups, at, draft.shown, draft.seating.holders)
    )

  if count > 0 {
    last = count - 1
    full_buckets_match_groups(draft, index, limit_number, last)
    prove draft.tally.lists(numbers, groups)
    if limit.is_about(groups[last].0)
        and draft.tally.numbers.get((limit_number, groups[last].1)) is some(own) {
      room_is_real(draft, own, groups[last])
      is_new = draft.setting().is_over_for(limit, groups, last, draft.shown, draft.seating.holders)
      prove numbers.has(own) and numbers.count(number => number == own) == 1
      prove every number in numbers {
        draft.tally.is_full_for(number, limit_number, groups[..count], position)
          == (draft.tally.is_full_for(number, limit_number, groups[..last], position)
            or (is_new and number == own))
      }

      prove not is_new or not draft.tally.is_full_for(own, limit_number, groups[..last], position)
    } else {
      prove not limit.is_about(groups[last].0)
      prove not draft.setting().is_over_for(limit, groups, last, draft.shown, draft.seating.holders)
      prove every number in numbers {
        draft.tally.is_full_for(number, limit_number, groups[..count], position)
          == draft.tally.is_full_for(number, limit_number, groups[..last], position)
      }
    }
  }
}

// The full buckets of the first `count` limits are as many as the claims count.
proof fn full_buckets_match_limits<Item: Owned>(draft: Draft<Item>, index: Size, count: Size) {
  require index < draft.candidates.size, count <= draft.tally.limits.size

  spec groups = draft.candidates[index].groups
  spec tally = draft.tally
  spec position = draft.shown.size

  decreases count

  claim draft.tally.buckets_of[index].count(
    number => tally.is_full_cap(number, position) and tally.buckets[number].limit_number < count
  )
    == tally.limits[..count].sum(
      limit => draft.setting().groups_over(limit, groups, draft.shown, draft.seating.holders)
    )

  if count > 0 {
    full_buckets_match_limits(draft, index, count - 1)
    full_buckets_match_groups(draft, index, count - 1, groups.size)
    prove tally.lists(draft.tally.buckets_of[index], groups)
  }
}

// A candidate's strain says what the claims' terms do.
proof fn strain_is_real<Item: Owned>(draft: Draft<Item>, index: Size) {
  require index < draft.candidates.size

  spec groups = draft.candidates[index].groups
  spec seats = draft.seating.holders
  spec strain = draft.strain_of(index)
  claim strain.breaks_a_cap
      == breaks_a_cap(groups, draft.tally.limits, draft.shown, draft.tally.start) by {
    broken_cap_is_real(draft, index)
  }

  claim strain.caps == draft.setting().caps_over(groups, draft.shown, seats) by {
    full_buckets_match_limits(draft, index, draft.tally.limits.size)
  }

  claim every distance: Size {
    (strain.closeness >= -distance)
      == draft.setting().has_repeat_within(distance, groups, draft.shown, seats)
  } by {
    repeats_are_real(draft, index, distance)
  }
}

proof fn choice_is_spread<Item: Owned>(draft: Draft<Item>, chosen: Size) {
  require draft.waiting.has(chosen), draft.is_seated()
  require not draft.is_free(chosen) or draft.is_least_strained(chosen)

  spec entry = draft.candidates[chosen]
  claim draft.setting().is_spread(entry, draft.shown) by {
    seats_are_for_the_held(draft)
    strain_is_real(draft, chosen)
    setting = draft.setting()
    seats = draft.seating.holders
    prove every index, other in draft.candidates {
      if draft.is_free(chosen)
          and setting.is_free(index, draft.shown)
          and setting.does_as_well_on_caps(other, entry, draft.shown, seats) {
        every distance: Size {
          not setting.has_repeat_within(distance, entry.groups, draft.shown, seats)
            or setting.has_repeat_within(distance, other.groups, draft.shown, seats)
        }
      }
    } by {
      strain_is_real(draft, index)
    }
  }
}
