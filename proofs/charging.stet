// Shows that the charge by the preferences' tally is the charge by the entries and the seats.

part of varied

// How far over one limit a candidate of these buckets would be.
spec fn Tally.amount_for(
  self,
  numbers: [Size],
  limit_number: Int,
  forgotten: Int,
  position: Int,
) -> Int {
  numbers.sum(number => if @limit_number_of(number) == limit_number {
    @over_by(number, forgotten, position)
  } else {
    0
  })
}

// What the first `count` preferences would charge a candidate of these buckets.
spec fn Pricing.charge_for(
  self,
  numbers: [Size],
  count: Int,
  forgotten: Int,
  position: Int,
) -> F64 {
  opaque

  decreases count

  claim result >= 0.0
  claim if cost_nothing(@preferences) { result == 0.0 }

  if not 0 < count <= @preferences.size { return 0.0 }
  @charge_for(numbers, count - 1, forgotten, position) + cost(
    @preferences[count - 1].price,
    @tally.amount_for(numbers, count - 1, forgotten, position),
  )
}

// The bucket would charge one more member at this position more than 0.
spec fn Pricing.charges(self, number: Size, forgotten: Int, position: Int) -> Bool {
  number < @tally.buckets.size
    and @preferences[@tally.buckets[number].limit_number].price > 0.0
    and @tally.over_by(number, forgotten, position) > 0
}

// The reason that a bucket gives by charging.
spec fn Pricing.reason_of(self, number: Size) -> Reason {
  if number >= @tally.buckets.size { return :behind_pin }
  bucket = @tally.buckets[number]
  :charged_for(@preferences[bucket.limit_number], bucket.group)
}

// What a candidate would be charged at the next position.
spec fn Draft.charge_of(self, index: Size) -> F64 {
  if index >= @pricing.tally.buckets_of.size { return 0.0 }
  @pricing.charge_for(
    @pricing.tally.buckets_of[index],
    @pricing.preferences.size,
    @forgotten,
    @shown.size,
  )
}

proof fn overrun_is_real<Item: Owned>(draft: Draft<Item>, number: Size, group: Group) {
  spec tally = draft.pricing.tally

  require number < tally.buckets.size
  require tally.buckets[number].limit.is_about(group.0), tally.buckets[number].group == group.1

  claim tally.over_by(number, draft.forgotten, draft.shown.size) == draft.setting()
    .overrun(tally.buckets[number].limit, group, draft.shown, draft.seating.holders)

  positions = tally.buckets[number].positions
  seats = draft.seating.holders
  bucket_is_exact(tally, number, group, draft.shown, seats, draft.candidates)
  count_in_range(
    positions,
    max(tally.start, draft.forgotten),
    tally.end,
    at => has_member(at, group, draft.shown, seats, draft.candidates),
  )
  count_in_range(
    positions,
    draft.forgotten,
    draft.list_end,
    at => has_member(at, group, draft.shown, seats, draft.candidates),
  )
  prove every at in positions { at < draft.list_end }
  if tally.buckets[number].limit is :spaced(_, gap) {
    prove every distance in 0..gap + 1 {
      has_one_at(positions, draft.forgotten, draft.shown.size, distance)
        == ((draft.shown.size - distance >= draft.forgotten
            and has_member(
              draft.shown.size - distance,
              group,
              draft.shown,
              seats,
              draft.candidates,
            ))
          or has_member(draft.shown.size + distance, group, draft.shown, seats, draft.candidates))
    }
  }
}

// How far over a bucket is, if it's this limit's and is about one of these groups.
spec fn Tally.over_for(
  self,
  number: Size,
  limit_number: Int,
  groups: [Group],
  forgotten: Int,
  position: Int,
) -> Int {
  is_counted = number < @buckets.size
    and @buckets[number].limit_number == limit_number
    and any group in groups {
      @buckets[number].limit.is_about(group.0) and @buckets[number].group == group.1
    }

  if is_counted { @over_by(number, forgotten, position) } else { 0 }
}

proof fn sum_once(numbers: [Size], own: Size, amount: Int) {
  require every a in 0..numbers.size {
    every b in 0..a { numbers[a] != numbers[b] }
  }

  claim numbers.sum(number => if number == own { amount } else { 0 })
    == if numbers.has(own) { amount } else { 0 }
}

// Under one preference, a candidate has a bucket for each of its different groups.
proof fn amounts_match_groups<Item: Owned>(
  draft: Draft<Item>,
  index: Size,
  limit_number: Size,
  count: Size,
) {
  require index < draft.candidates.size, limit_number < draft.pricing.tally.limits.size
  require count <= draft.candidates[index].groups.size

  spec tally = draft.pricing.tally
  spec groups = draft.candidates[index].groups
  spec limit = tally.limits[limit_number]
  spec numbers = draft.pricing.tally.buckets_of[index]
  spec position = draft.shown.size

  decreases count

  claim numbers.sum(
    number => tally.over_for(number, limit_number, groups[..count], draft.forgotten, position)
  ) == draft.setting().amount_over(limit, groups[..count], draft.shown, draft.seating.holders)

  if count > 0 {
    last = count - 1
    amounts_match_groups(draft, index, limit_number, last)
    prove tally.lists(numbers, groups)
    prove groups[..count][..last] == groups[..last]
    if limit.is_about(groups[last].0)
        and not groups[..last].has(groups[last])
        and tally.numbers.get((limit_number, groups[last].1)) is some(own) {
      overrun_is_real(draft, own, groups[last])
      amount = tally.over_by(own, draft.forgotten, position)
      sum_once(numbers, own, amount)
      prove numbers.has(own)
      prove every number in numbers {
        tally.over_for(number, limit_number, groups[..count], draft.forgotten, position)
          == tally.over_for(number, limit_number, groups[..last], draft.forgotten, position)
            + (if number == own { amount } else { 0 })
      }
    } else {
      prove not limit.is_about(groups[last].0) or groups[..last].has(groups[last])
      prove every number in numbers {
        tally.over_for(number, limit_number, groups[..count], draft.forgotten, position)
          == tally.over_for(number, limit_number, groups[..last], draft.forgotten, position)
      }
    }
  }
}

proof fn amount_is_real<Item: Owned>(draft: Draft<Item>, index: Size, limit_number: Size) {
  require index < draft.candidates.size, limit_number < draft.pricing.preferences.size

  spec tally = draft.pricing.tally
  spec groups = draft.candidates[index].groups
  spec numbers = draft.pricing.tally.buckets_of[index]
  spec limit = draft.pricing.preferences[limit_number].limit
  claim tally.amount_for(numbers, limit_number, draft.forgotten, draft.shown.size)
    == draft.setting().amount_over(limit, groups, draft.shown, draft.seating.holders)

  amounts_match_groups(draft, index, limit_number, groups.size)
}

proof fn charge_is_real<Item: Owned>(draft: Draft<Item>, index: Size, count: Size) {
  require index < draft.candidates.size, count <= draft.pricing.preferences.size

  decreases count

  claim identical(
    draft.pricing.charge_for(
      draft.pricing.tally.buckets_of[index],
      count,
      draft.forgotten,
      draft.shown.size,
    ),
    draft.setting().charge(
      draft.pricing.preferences[..count],
      draft.candidates[index].groups,
      draft.shown,
      draft.seating.holders,
    ),
  )

  if count > 0 {
    charge_is_real(draft, index, count - 1)
    amount_is_real(draft, index, count - 1)
  }
}
