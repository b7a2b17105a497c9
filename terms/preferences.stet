// What the claims mean by being over a preference.

part of varied

pub spec fn cost_nothing(preferences: [Preference]) -> Bool {
  every preference in preferences { preference.price == 0.0 }
}

// After these entries, how far another member of the group would be over the limit, counting those
// that have seats too.
pub spec fn Setting.overrun(
  self,
  limit: Limit,
  group: Group,
  before: [Candidate<Item>],
  seats: Map<Size, Size>,
) -> Int {
  opaque

  if not limit.is_about(group.0) { return 0 }
  match limit {
    :per_page(_, most) => max(@members_in(@start, @end, group, before, seats) + 1 - most, 0)
    :in_total(_, most) => max(@members_in(0, @list_end, group, before, seats) + 1 - most, 0)
    :spaced(_, gap) => {
      nearest = range_list(0, gap + 1).find_where(
        distance => has_member(before.size - distance, group, before, seats, @candidates)
          or has_member(before.size + distance, group, before, seats, @candidates)
      )

      if nearest is some(distance) { gap - (distance - 1) } else { 0 }
    }
  }
}

pub spec fn Setting.members_in(
  self,
  from: Int,
  to: Int,
  group: Group,
  before: [Candidate<Item>],
  seats: Map<Size, Size>,
) -> Int {
  range_list(from, to).count(at => has_member(at, group, before, seats, @candidates))
}
