// What the claims mean by breaking a limit, and by fitting.

part of varied

pub spec fn Limit.is_about(self, facet: Str) -> Bool {
  match self {
    :per_page(own, _) | :in_total(own, _) | :spaced(own, _) => own == facet
  }
}

// How many of these entries are in the group.
pub spec fn members<Item: Owned>(entries: [Candidate<Item>], group: Group) -> Int {
  entries.count(entry => entry.groups.has(group))
}

// After these entries, another member of the group is one too many. Its page begins at `start`.
pub spec fn is_full<Item: Owned>(
  limit: Limit,
  group: Group,
  before: [Candidate<Item>],
  start: Int,
) -> Bool {
  opaque

  limit.is_about(group.0) and match limit {
    :per_page(_, most) => 0 <= start <= before.size and members(before[start..], group) >= most
    :in_total(_, most) => members(before, group) >= most
    :spaced(_, gap) => members(before[max(before.size - gap, 0)..], group) >= 1
  }
}

// The breaches are just those of the entries from `start` on. None is left out, and none made up.
pub spec fn are_breaches<Item: Owned>(
  breaches: [Breach],
  limits: [Limit],
  shown: [Candidate<Item>],
  start: Size,
) -> Bool {
  opaque

  (every breach in breaches {
    start <= breach.position < shown.size
      and is_real_breach(breach, limits, shown[breach.position], shown[..breach.position], start)
  })
    and every position in start..shown.size {
      are_reported(breaches, limits, shown[position], shown[..position], start)
    }
}

pub spec fn is_real_breach<Item: Owned>(
  breach: Breach,
  limits: [Limit],
  entry: Candidate<Item>,
  before: [Candidate<Item>],
  start: Size,
) -> Bool {
  opaque

  breach.position == before.size
    and breach.id == entry.id
    and limits.has(breach.limit)
    and any group in entry.groups {
      group.1 == breach.group and is_full(breach.limit, group, before, start)
    }
}

pub spec fn are_reported<Item: Owned>(
  breaches: [Breach],
  limits: [Limit],
  entry: Candidate<Item>,
  before: [Candidate<Item>],
  start: Size,
) -> Bool {
  opaque

  every limit in limits {
    every group in entry.groups {
      if is_full(limit, group, before, start) {
        any breach in breaches {
          breach.position == before.size and breach.limit == limit and breach.group == group.1
        }
      }
    }
  }
}

// A candidate of these groups would be one too many for some cap, counting only the entries before.
pub spec fn breaks_a_cap<Item: Owned>(
  groups: [Group],
  limits: [Limit],
  before: [Candidate<Item>],
  start: Int,
) -> Bool {
  opaque

  any limit in limits {
    any group in groups {
      limit is not :spaced(_, _) and is_full(limit, group, before, start)
    }
  }
}

// Unless it's at its own pin's position, the entry breaks a cap only if every candidate that's left
// would too, apart from those whose pins can be kept.
pub spec fn Setting.is_unavoidable(
  self,
  entry: Candidate<Item>,
  before: [Candidate<Item>],
) -> Bool {
  opaque

  pinned_position(@pins, entry.id) == before.size
    or not breaks_a_cap(entry.groups, @limits, before, @start)
    or every other in @candidates {
      has_id(before, other.id)
        or before.size <= pinned_position(@pins, other.id) < @list_end
        or breaks_a_cap(other.groups, @limits, before, @start)
    }
}

pub spec fn Setting.are_unavoidable(self, shown: [Candidate<Item>]) -> Bool {
  opaque

  every position in @start..shown.size { @is_unavoidable(shown[position], shown[..position]) }
}

// The position has a member of the group, or is the seat of one.
pub spec fn has_member<Item: Owned>(
  position: Int,
  group: Group,
  shown: [Candidate<Item>],
  seats: Map<Size, Size>,
  candidates: [Candidate<Item>],
) -> Bool {
  if 0 <= position < shown.size { return shown[position].groups.has(group) }
  seats.get(position) is some(index)
    and index < candidates.size
    and candidates[index].groups.has(group)
}

// After these entries, the limit has room for another member of the group, beside those that have
// seats.
pub spec fn Setting.has_room(
  self,
  limit: Limit,
  group: Group,
  before: [Candidate<Item>],
  seats: Map<Size, Size>,
) -> Bool {
  opaque

  not limit.is_about(group.0) or match limit {
    :per_page(_, most) =>
      range_list(@start, @end).count(at => has_member(at, group, before, seats, @candidates)) < most
    :in_total(_, most) =>
      range_list(0, @list_end).count(at => has_member(at, group, before, seats, @candidates)) < most
    :spaced(_, gap) => every at in before.size - gap..before.size + gap + 1 {
      not has_member(at, group, before, seats, @candidates)
    }
  }
}

pub spec fn Setting.fits_caps(
  self,
  groups: [Group],
  before: [Candidate<Item>],
  seats: Map<Size, Size>,
) -> Bool {
  opaque

  every limit in @limits {
    every group in groups {
      limit is :spaced(_, _) or @has_room(limit, group, before, seats)
    }
  }
}

pub spec fn Setting.fits_all(
  self,
  groups: [Group],
  before: [Candidate<Item>],
  seats: Map<Size, Size>,
) -> Bool {
  opaque

  every limit in @limits {
    every group in groups { @has_room(limit, group, before, seats) }
  }
}

// Unless it was held, the entry fits the caps if any free candidate does, and fits all the limits
// if any does.
pub spec fn Setting.is_fair(self, entry: Candidate<Item>, before: [Candidate<Item>]) -> Bool {
  opaque

  is_held(entry.id, @pins, before) or any seats: Map<Size, Size> {
    @has_seats(seats, before) and every index, other in @candidates {
      if @is_free(index, before) {
        (@fits_caps(entry.groups, before, seats) or not @fits_caps(other.groups, before, seats))
          and (@fits_all(entry.groups, before, seats) or not @fits_all(other.groups, before, seats))
      }
    }
  }
}

pub spec fn Setting.are_fair(self, shown: [Candidate<Item>]) -> Bool {
  opaque

  every position in @start..shown.size { @is_fair(shown[position], shown[..position]) }
}
