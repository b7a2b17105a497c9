// What the claims mean by a repeat, and by standing farther from one.

part of varied

// After these entries, a candidate of these groups would be at most this far from a repeat: an
// entry or a seat that shares a group with it, and is within that facet's gap.
pub spec fn Setting.has_repeat_within(
  self,
  distance: Int,
  groups: [Group],
  before: [Candidate<Item>],
  seats: Map<Size, Size>,
) -> Bool {
  opaque

  any limit in @limits {
    limit is :spaced(facet, gap) and any group in groups {
      group.0 == facet and any at in before.size - gap..before.size + gap + 1 {
        before.size - distance <= at <= before.size + distance
          and has_member(at, group, before, seats, @candidates)
      }
    }
  }
}

// How many caps have no room for a candidate of these groups. A cap counts once for each different
// group that it has no room for.
pub spec fn Setting.caps_over(
  self,
  groups: [Group],
  before: [Candidate<Item>],
  seats: Map<Size, Size>,
) -> Int {
  opaque

  @limits.sum(limit => @groups_over(limit, groups, before, seats))
}

pub spec fn Setting.groups_over(
  self,
  limit: Limit,
  groups: [Group],
  before: [Candidate<Item>],
  seats: Map<Size, Size>,
) -> Int {
  opaque

  range_list(0, groups.size).count(at => @is_over_for(limit, groups, at, before, seats))
}

// The limit is a cap with no room for the group at this index, which isn't listed earlier.
pub spec fn Setting.is_over_for(
  self,
  limit: Limit,
  groups: [Group],
  at: Int,
  before: [Candidate<Item>],
  seats: Map<Size, Size>,
) -> Bool {
  0 <= at < groups.size
    and not groups[..at].has(groups[at])
    and limit is not :spaced(_, _)
    and not @has_room(limit, groups[at], before, seats)
}

// The caps give no reason to put the entry before the other. Breaking one counts first, and then
// how many have no room.
pub spec fn Setting.does_as_well_on_caps(
  self,
  other: Candidate<Item>,
  entry: Candidate<Item>,
  before: [Candidate<Item>],
  seats: Map<Size, Size>,
) -> Bool {
  entry_breaks = breaks_a_cap(entry.groups, @limits, before, @start)
  if breaks_a_cap(other.groups, @limits, before, @start) != entry_breaks { return entry_breaks }
  @caps_over(other.groups, before, seats) <= @caps_over(entry.groups, before, seats)
}

// Unless it was held, the entry is as far from its nearest repeat as any free candidate would be
// that does as well on the caps.
pub spec fn Setting.is_spread(self, entry: Candidate<Item>, before: [Candidate<Item>]) -> Bool {
  opaque

  is_held(entry.id, @pins, before) or any seats: Map<Size, Size> {
    @has_seats(seats, before) and every index, other in @candidates {
      if @is_free(index, before) and @does_as_well_on_caps(other, entry, before, seats) {
        every distance: Size {
          not @has_repeat_within(distance, entry.groups, before, seats)
            or @has_repeat_within(distance, other.groups, before, seats)
        }
      }
    }
  }
}

pub spec fn Setting.are_spread(self, shown: [Candidate<Item>]) -> Bool {
  opaque

  every position in @start..shown.size { @is_spread(shown[position], shown[..position]) }
}
