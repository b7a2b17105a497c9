// What the claims mean by being over a preference, by a charge, and by a concession.

part of varied

pub spec fn cost_nothing(preferences: [Preference]) -> Bool {
  every preference in preferences { preference.price == 0.0 }
}

// After these entries, how far another member of the group would be over the limit, counting the
// recent ones and those that have seats.
pub spec fn Setting.overrun(
  self,
  limit: Limit,
  group: Group,
  before: [Candidate<Item>],
  seats: Map<Size, Size>,
) -> Int {
  opaque

  if not limit.is_about(group.0) { return 0 }
  forgotten = forgotten_count(before.size, @lookback)
  match limit {
    :per_page(_, most) =>
      max(@members_in(max(@start, forgotten), @end, group, before, seats) + 1 - most, 0)
    :in_total(_, most) => max(@members_in(forgotten, @list_end, group, before, seats) + 1 - most, 0)
    :spaced(_, gap) => {
      nearest = range_list(0, gap + 1).find_where(
        distance => (before.size - distance >= forgotten
            and has_member(before.size - distance, group, before, seats, @candidates))
          or has_member(before.size + distance, group, before, seats, @candidates)
      )

      if nearest is some(distance) { gap - (distance - 1) } else { 0 }
    }
  }
}

pub spec fn Setting.members_in(
  self,
  from: Int,
  to: Int,
  group: Group,
  before: [Candidate<Item>],
  seats: Map<Size, Size>,
) -> Int {
  range_list(from, to).count(at => has_member(at, group, before, seats, @candidates))
}

// How far a candidate of these groups would be over the limit. A group that's listed twice counts
// once.
pub spec fn Setting.amount_over(
  self,
  limit: Limit,
  groups: [Group],
  before: [Candidate<Item>],
  seats: Map<Size, Size>,
) -> Int {
  opaque

  if groups.is_empty() { return 0 }
  last = groups.size - 1
  others = @amount_over(limit, groups[..last], before, seats)
  if groups[..last].has(groups[last]) { return others }
  others + @overrun(limit, groups[last], before, seats)
}

// What these preferences would charge a candidate of these groups.
pub spec fn Setting.charge(
  self,
  preferences: [Preference],
  groups: [Group],
  before: [Candidate<Item>],
  seats: Map<Size, Size>,
) -> F64 {
  opaque

  // A preference never earns a candidate anything, and at a price of 0 it costs nothing.
  claim result >= 0.0
  claim if cost_nothing(preferences) { result == 0.0 }

  last = preferences.last() else return 0.0
  @charge(preferences[..preferences.size - 1], groups, before, seats)
    + cost(last.price, @amount_over(last.limit, groups, before, seats))
}

// The price times the amount. One that's too large for an Int is made a float in two parts, and no
// candidate can have enough groups to reach 2^124.
pub spec fn cost(price: Price, amount: Int) -> F64 {
  opaque

  claim result >= 0.0
  claim if price == 0.0 or amount == 0 { result == 0.0 }
  claim if 0 <= amount < 1 << 62 { result == price * F64(amount) }

  if not 0 <= amount < 1 << 124 { return 0.0 }
  units = F64(amount / (1 << 62)) * F64(1 << 62) + F64(amount % (1 << 62))
  prove 0.0 <= units <= 1e40
  price * units
}

// Unless it was held, the entry scores at least as much as any free candidate that fits, less that
// candidate's own charge.
pub spec fn Setting.is_within_charges(
  self,
  entry: Candidate<Item>,
  before: [Candidate<Item>],
) -> Bool {
  opaque

  is_held(entry.id, @pins, before) or any seats: Map<Size, Size> {
    @has_seats(seats, before) and every index, other in @candidates {
      if @is_free(index, before) and @fits_all(other.groups, before, seats) {
        other.score - @charge(@preferences, other.groups, before, seats) <= entry.score
      }
    }
  }
}

pub spec fn Setting.are_within_charges(self, shown: [Candidate<Item>]) -> Bool {
  opaque

  every position in @start..shown.size { @is_within_charges(shown[position], shown[..position]) }
}

// How far another member of the group would be over the limit, counting only the recent ones of
// these entries. It's 0 or less if it wouldn't be. Its page begins at `start`.
pub spec fn conceded<Item: Owned>(
  limit: Limit,
  group: Group,
  before: [Candidate<Item>],
  start: Size,
  lookback: Size?,
) -> Int {
  opaque

  if not limit.is_about(group.0) or start > before.size { return 0 }
  forgotten = forgotten_count(before.size, lookback)
  match limit {
    :per_page(_, most) => members(before[max(start, forgotten)..], group) + 1 - most
    :in_total(_, most) => members(before[forgotten..], group) + 1 - most
    :spaced(_, gap) => {
      nearest = before.find_last_where(entry => entry.groups.has(group)) else return 0
      if nearest < forgotten { 0 } else { gap - (before.size - nearest - 1) }
    }
  }
}

// The concessions are just those of the entries from `start` on. None is left out, and none made
// up.
pub spec fn are_concessions<Item: Owned>(
  concessions: [Concession],
  preferences: [Preference],
  shown: [Candidate<Item>],
  start: Size,
  lookback: Size?,
) -> Bool {
  opaque

  (every concession in concessions {
    at = concession.position
    start <= at < shown.size
      and is_real_concession(concession, preferences, shown[at], shown[..at], start, lookback)
  })
    and every position in start..shown.size {
      are_conceded(concessions, preferences, shown[position], shown[..position], start, lookback)
    }
}

pub spec fn is_real_concession<Item: Owned>(
  concession: Concession,
  preferences: [Preference],
  entry: Candidate<Item>,
  before: [Candidate<Item>],
  start: Size,
  lookback: Size?,
) -> Bool {
  opaque

  concession.position == before.size
    and concession.id == entry.id
    and concession.amount > 0
    and preferences.has(concession.preference)
    and any group in entry.groups {
      group.1 == concession.group
        and concession.amount
          == conceded(concession.preference.limit, group, before, start, lookback)
    }
}

pub spec fn are_conceded<Item: Owned>(
  concessions: [Concession],
  preferences: [Preference],
  entry: Candidate<Item>,
  before: [Candidate<Item>],
  start: Size,
  lookback: Size?,
) -> Bool {
  opaque

  every preference in preferences {
    every group in entry.groups {
      if conceded(preference.limit, group, before, start, lookback) > 0 {
        any concession in concessions {
          concession.position == before.size
            and concession.preference == preference
            and concession.group == group.1
        }
      }
    }
  }
}
