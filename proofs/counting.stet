// Shows that the tally's record of each group agrees with the entries.

part of varied

// The tally has a member of this limit's group at the position.
spec fn Tally.has(self, limit_number: Int, group: Text, position: Size) -> Bool {
  @numbers.get((limit_number, group)) is some(number)
    and number < @buckets.size
    and @buckets[number].positions.has(position)
}

// The tally counts just what has been shown, and what has a seat.
spec fn Tally.counts<Item: Owned>(
  self,
  shown: [Candidate<Item>],
  seats: Map<Size, Size>,
  candidates: [Candidate<Item>],
) -> Bool {
  opaque

  every limit_number, limit in @limits {
    every group: Group {
      every at: Size {
        if limit.is_about(group.0) {
          @has(limit_number, group.1, at) == has_member(at, group, shown, seats, candidates)
        }
      }
    }
  }
}

// These are the numbers of just the buckets that the groups count toward, once each.
spec fn Tally.lists(self, numbers: [Size], groups: [Group]) -> Bool {
  opaque

  @lists_only(numbers, groups)
    and @are_in_order(numbers)
    and every limit_number in 0..@limits.size {
      every group in groups { @lists_one(numbers, limit_number, group) }
    }
}

spec fn Tally.lists_only(self, numbers: [Size], groups: [Group]) -> Bool {
  (every a in 0..numbers.size {
    every b in 0..a { numbers[a] != numbers[b] }
  })
    and every number in numbers {
      number < @buckets.size and any group in groups {
        @buckets[number].limit.is_about(group.0) and @buckets[number].group == group.1
      }
    }
}

// These buckets are in the order of their limits.
spec fn Tally.are_in_order(self, numbers: [Size]) -> Bool {
  every a in 0..numbers.size {
    every b in 0..a { @limit_number_of(numbers[b]) <= @limit_number_of(numbers[a]) }
  }
}

spec fn Tally.limit_number_of(self, number: Size) -> Int {
  if number < @buckets.size { @buckets[number].limit_number } else { -1 }
}

spec fn Tally.lists_one(self, numbers: [Size], limit_number: Int, group: Group) -> Bool {
  0 <= limit_number < @limits.size
    and if @limits[limit_number].is_about(group.0) {
      @numbers.get((limit_number, group.1)) is some(number) and numbers.has(number)
    } else {
      true
    }
}

// Every bucket of the earlier tally is still here, under the same number.
spec fn Tally.extends(self, earlier: Tally) -> Bool {
  @limits == earlier.limits
    and @start == earlier.start
    and @end == earlier.end
    and identical(@buckets_of, earlier.buckets_of)
    and @buckets.size >= earlier.buckets.size
    and (every key, number in earlier.numbers { @numbers.get(key) == number })
    and every number, bucket in earlier.buckets {
      @buckets[number].limit == bucket.limit
        and @buckets[number].limit_number == bucket.limit_number
        and @buckets[number].group == bucket.group
    }
}

spec fn Tally.has_same_members(self, other: Tally) -> Bool {
  every limit_number in 0..@limits.size {
    every group: Text {
      every at: Size {
        @has(limit_number, group, at) == other.has(limit_number, group, at)
      }
    }
  }
}

// The tally counts just the first `count` of these entries.
spec fn Tally.counts_first<Item: Owned>(self, count: Int, shown: [Candidate<Item>]) -> Bool {
  count <= shown.size and every limit_number, limit in @limits {
    every group: Group {
      every at: Size {
        if limit.is_about(group.0) {
          @has(limit_number, group.1, at) == (at < count and shown[at].groups.has(group))
        }
      }
    }
  }
}

// The tally is right about these entries, whatever it has after them.
spec fn Tally.counts_entries<Item: Owned>(self, shown: [Candidate<Item>]) -> Bool {
  every limit_number, limit in @limits {
    every group: Group {
      every at in 0..shown.size {
        if limit.is_about(group.0) {
          @has(limit_number, group.1, at) == shown[at].groups.has(group)
        }
      }
    }
  }
}

// Each seat is a candidate's, and comes after these entries.
spec fn are_to_come<Item: Owned>(
  seats: Map<Size, Size>,
  candidates: [Candidate<Item>],
  shown: [Candidate<Item>],
) -> Bool {
  every position, index in seats { position >= shown.size and index < candidates.size }
}

// No group has a member at the position.
spec fn Tally.is_open(self, position: Size) -> Bool {
  every limit_number, limit in @limits {
    every group: Group {
      if limit.is_about(group.0) { not @has(limit_number, group.1, position) }
    }
  }
}

// The tally is the earlier one, with a member at the position in each of these buckets.
spec fn Tally.is_adding(self, earlier: Tally, numbers: [Size], position: Size) -> Bool {
  @extends(earlier)
    and identical(@numbers, earlier.numbers)
    and @buckets.size == earlier.buckets.size
    and every number in 0..@buckets.size {
      every at: Size {
        @buckets[number].positions.has(at)
          == (earlier.buckets[number].positions.has(at) or (at == position and numbers.has(number)))
      }
    }
}

// The tally is the earlier one, with one more member of each of these groups.
spec fn Tally.has_added(self, earlier: Tally, groups: [Group], position: Size) -> Bool {
  every limit_number, limit in @limits {
    every group: Group {
      every at: Size {
        if limit.is_about(group.0) {
          @has(limit_number, group.1, at)
            == (earlier.has(limit_number, group.1, at) or (at == position and groups.has(group)))
        }
      }
    }
  }
}

// The tally has just those of the earlier one's members that are before the position.
spec fn Tally.has_only_before(self, earlier: Tally, position: Size) -> Bool {
  every limit_number in 0..@limits.size {
    every group: Text {
      every at: Size {
        @has(limit_number, group, at) == (at < position and earlier.has(limit_number, group, at))
      }
    }
  }
}

spec fn Tally.lists_each<Item: Owned>(
  self,
  lists: [List<Size>],
  candidates: [Candidate<Item>],
) -> Bool {
  lists.size <= candidates.size
    and every index, numbers in lists { @lists(numbers, candidates[index].groups) }
}

// `buckets_of` is right for every candidate.
spec fn Tally.lists_all<Item: Owned>(self, candidates: [Candidate<Item>]) -> Bool {
  @buckets_of.size == candidates.size and @lists_each(@buckets_of, candidates)
}

// All that the tally says is true of these entries, seats and candidates.
spec fn Tally.agrees_with<Item: Owned>(
  self,
  shown: [Candidate<Item>],
  seats: Map<Size, Size>,
  candidates: [Candidate<Item>],
) -> Bool {
  @lists_all(candidates) and @counts(shown, seats, candidates)
}

proof fn each_list_lasts<Item: Owned>(
  earlier: Tally,
  tally: Tally,
  lists: [List<Size>],
  candidates: [Candidate<Item>],
) {
  require tally.extends(earlier), earlier.lists_each(lists, candidates)
  claim tally.lists_each(lists, candidates)
}

// A rising list has as many numbers in a range as pass the test for being in it.
proof fn count_in_range(positions: [Size], from: Size, to: Size, is_member: fn(Int) -> Bool) {
  require every a in 0..positions.size {
    every b in 0..a { positions[b] < positions[a] }
  }

  require from <= to, every at in from..to { positions.has(at) == is_member(at) }
  decreases to - from
  claim positions.count(at => from <= at < to) == range_list(from, to).count(is_member)

  if from < to {
    count_in_range(positions, from, to - 1, is_member)
    count_once(positions, to - 1)
    prove positions.count(at => from <= at < to)
      == positions.count(at => from <= at < to - 1) + positions.count(at => at == to - 1)
  }
}

proof fn count_once(positions: [Size], position: Size) {
  require every a in 0..positions.size {
    every b in 0..a { positions[b] < positions[a] }
  }

  claim positions.count(at => at == position) == Int(positions.has(position))
}

proof fn members_by_position<Item: Owned>(shown: [Candidate<Item>], from: Int, group: Group) {
  require 0 <= from <= shown.size
  claim members(shown[from..], group) == range_list(from, shown.size)
    .count(at => 0 <= at < shown.size and shown[at].groups.has(group))
}

// What a bucket says of the next position is true of the entries.
proof fn breach_is_real<Item: Owned>(
  tally: Tally,
  number: Size,
  group: Group,
  shown: [Candidate<Item>],
  seats: Map<Size, Size>,
  candidates: [Candidate<Item>],
) {
  require tally.counts(shown, seats, candidates),
    tally.start <= shown.size,
    number < tally.buckets.size
  require tally.buckets[number].limit.is_about(group.0), tally.buckets[number].group == group.1
  claim tally.is_broken(number, shown.size)
    == is_full(tally.buckets[number].limit, group, shown, tally.start)

  bucket = tally.buckets[number]
  from: Size = match bucket.limit {
    :per_page(_, _) => tally.start
    :in_total(_, _) => 0
    :spaced(_, gap) => max(shown.size - gap, 0)
  }

  count_in_range(
    bucket.positions,
    from,
    shown.size,
    at => 0 <= at < shown.size and shown[at].groups.has(group),
  )
  members_by_position(shown, from, group)
}

proof fn bucket_is_exact<Item: Owned>(
  tally: Tally,
  number: Size,
  group: Group,
  shown: [Candidate<Item>],
  seats: Map<Size, Size>,
  candidates: [Candidate<Item>],
) {
  require tally.counts(shown, seats, candidates), number < tally.buckets.size
  require tally.buckets[number].limit.is_about(group.0), tally.buckets[number].group == group.1
  claim every at: Size {
    tally.buckets[number].positions.has(at) == has_member(at, group, shown, seats, candidates)
  }
}

proof fn breaches_grow<Item: Owned>(
  breaches: [Breach],
  added: [Breach],
  limits: [Limit],
  shown: [Candidate<Item>],
  entry: Candidate<Item>,
  start: Size,
) {
  require start <= shown.size, are_breaches(breaches, limits, shown, start)
  require every breach in added { is_real_breach(breach, limits, entry, shown, start) }
  require are_reported(added, limits, entry, shown, start)
  claim are_breaches(breaches + added, limits, shown + [entry], start)
}

proof fn breaches_are_real<Item: Owned>(draft: Draft<Item>, index: Size) {
  require index < draft.candidates.size
  claim every number, bucket in draft.tally.buckets {
    every group in draft.candidates[index].groups {
      if bucket.limit.is_about(group.0) and bucket.group == group.1 {
        draft.tally.is_broken(number, draft.shown.size)
          == is_full(bucket.limit, group, draft.shown, draft.tally.start)
      }
    }
  } by {
    breach_is_real(draft.tally, number, group, draft.shown, draft.seating.holders, draft.candidates)
  }
}
