// Records where the members of each group are. The limits have one tally, and the preferences have
// another.

part of varied

// What one limit knows about one group, such as a cap on sellers about the seller Acme.
type Bucket {
  limit: Limit,
  limit_number: Size,
  group: Text,
  // Where the group's members are, in rising order. That includes pins that are still to come.
  positions: List<Size> = [],
}
  claim every a in 0..@positions.size {
    every b in 0..a { @positions[b] < @positions[a] }
  }

type Tally {
  limits: List<Limit>,
  // The page that's being filled has the positions in start..end.
  start: Size,
  end: Size,
  buckets: List<Bucket> = [],
  // Finds a bucket by the number of its limit and the name of its group.
  numbers: Map<(Size, Text), Size> = Map(),
  // For each candidate's index, the numbers of the buckets that it counts toward.
  buckets_of: List<List<Size>> = [],
}
  claim @start <= @end
  claim every key, number in @numbers {
    number < @buckets.size
      and @buckets[number].limit_number == key.0
      and @buckets[number].group == key.1
  }
  claim every number, bucket in @buckets {
    bucket.limit_number < @limits.size
      and bucket.limit == @limits[bucket.limit_number]
      and @numbers.get((bucket.limit_number, bucket.group)) == number
  }

// Counts the earlier pages and the seats. The page has the positions from the end of `shown` up to
// `end`.
fn Tally.new<Item: Owned>(
  limits: [Limit],
  seats: Map<Size, Size>,
  candidates: [Candidate<Item>],
  shown: [Candidate<Item>],
  end: Size,
) -> Tally {
  proved require shown.size <= end, are_to_come(seats, candidates, shown)

  claim result.limits == limits and result.start == shown.size and result.end == end
  claim result.agrees_with(shown, seats, candidates)
  claim if limits.is_empty() {
    every numbers in result.buckets_of { numbers.is_empty() }
  }

  var tally = Tally { limits, start: shown.size, end }
  tally.add_shown(shown)
  buckets_of = tally.buckets_for_each(candidates)
  tally.buckets_of = buckets_of
  tally.add_seats(seats, candidates, shown)
  tally
}

fn Limit.facet(self) -> Str {
  match self {
    :per_page(facet, _) | :in_total(facet, _) | :spaced(facet, _) => facet
  }
}

// Returns the numbers of the buckets that these groups count toward, in the order of the limits.
fn Tally.buckets_for(edit self, groups: [Group]) -> List<Size> {
  claim @lists(result, groups) and @extends(old self) and @has_same_members(old self)
  claim if @limits.is_empty() { result.is_empty() }

  var found = List<Size>()
  for limit_number in 0..@limits.size {
    invariant @are_in_order(found)
      and every number in found { @limit_number_of(number) <= limit_number }

    for at, (facet, group) in groups {
      invariant @lists_only(found, groups) and @extends(old self) and @has_same_members(old self)
      invariant @are_in_order(found)
        and every number in found { @limit_number_of(number) <= limit_number }
      invariant every done in 0..limit_number {
        every each in groups { @lists_one(found, done, each) }
      }

      invariant every done in 0..at { @lists_one(found, limit_number, groups[done]) }

      if facet == @limits[limit_number].facet() {
        found.push_unique(@bucket_for(limit_number, group))
      }
    }
  }

  found
}

// Returns the number of a bucket, which starts out empty if it's new.
fn Tally.bucket_for(edit self, limit_number: Size, group: Text) -> Size {
  proved require limit_number < @limits.size

  claim @numbers.get((limit_number, group)) == result
  claim @extends(old self) and @has_same_members(old self)

  number = @numbers.get_or_insert((limit_number, group), @buckets.size)
  if number == @buckets.size {
    @buckets.push(Bucket { limit: @limits[limit_number], limit_number, group })
  }

  number
}

// Returns the buckets of each candidate.
fn Tally.buckets_for_each<Item: Owned>(
  edit self,
  candidates: [Candidate<Item>],
) -> List<List<Size>> {
  claim result.size == candidates.size and @lists_each(result, candidates)
  claim @extends(old self) and @has_same_members(old self)
  claim if @limits.is_empty() {
    every numbers in result { numbers.is_empty() }
  }

  if @limits.is_empty() { return List.filled_by(candidates.size, _ => List<Size>()) }

  var lists = List<List<Size>>()
  lists.reserve(candidates.size)
  for index, candidate in candidates {
    invariant lists.size == index and @lists_each(lists, candidates)

    numbers = @buckets_for(candidate.groups)
    lists.push(numbers)
  }

  lists
}

// Counts a candidate at a position that has nothing yet.
fn Tally.add<Item: Owned>(edit self, index: Size, candidates: [Candidate<Item>], position: Size) {
  proved require index < candidates.size, @lists_all(candidates), @is_open(position)

  claim @extends(old self) and @lists_all(candidates)
  claim @has_added(old self, candidates[index].groups, position)
  claim @stays_full(old self)

  prove @lists(@buckets_of[index], candidates[index].groups)
  for done, number in @buckets_of[index] {
    invariant @is_adding(old self, @buckets_of[index][..done], position)
    invariant @stays_full(old self)

    @buckets[number].add(position)
  }

  proof each_list_lasts(old self, self, @buckets_of, candidates)
}

// Counts the earlier pages.
fn Tally.add_shown<Item: Owned>(edit self, shown: [Candidate<Item>]) {
  proved require @buckets.is_empty()

  claim @extends(old self) and @counts_first(shown.size, shown)

  for position, earlier in shown {
    invariant @extends(old self) and @counts_first(position, shown)

    numbers = @buckets_for(earlier.groups)
    spec without = self
    for done, number in numbers {
      invariant @is_adding(without, numbers[..done], position)

      @buckets[number].add(position)
    }

    prove @has_added(without, earlier.groups, position)
  }
}

// Counts each held candidate at its seat.
fn Tally.add_seats<Item: Owned>(
  edit self,
  seats: Map<Size, Size>,
  candidates: [Candidate<Item>],
  shown: [Candidate<Item>],
) {
  proved require @counts_first(shown.size, shown), @lists_all(candidates)
  proved require are_to_come(seats, candidates, shown)

  claim @extends(old self) and @agrees_with(shown, seats, candidates)

  for position, index in seats {
    invariant @extends(old self) and @lists_all(candidates)
    invariant every limit_number, limit in @limits {
      every group: Group {
        every at: Size {
          if limit.is_about(group.0) {
            @has(limit_number, group.1, at)
              == (has_member(at, group, shown, seats, candidates) and not _rest.has(at))
          }
        }
      }
    }

    @add(index, candidates, position)
  }
}

// Counts the held candidates at these seats, in place of the ones that they had.
fn Tally.move_seats<Item: Owned>(
  edit self,
  seats: Map<Size, Size>,
  candidates: [Candidate<Item>],
  shown: [Candidate<Item>],
) {
  proved require @counts_entries(shown), are_to_come(seats, candidates, shown)
  proved require @lists_all(candidates)

  claim @extends(old self) and @agrees_with(shown, seats, candidates)

  @remove_seats(shown.size)
  @add_seats(seats, candidates, shown)
}

// Stops counting the seats, which are all the members from this position on.
fn Tally.remove_seats(edit self, position: Size) {
  claim @extends(old self) and @has_only_before(old self, position)

  for number in 0..@buckets.size { @buckets[number].remove_from(position) }
}

fn Bucket.add(edit self, position: Size) {
  proved require not @positions.has(position)

  claim every at: Size {
    @positions.has(at) == ((old @positions).has(at) or at == position)
  }

  @positions.insert(@count_before(position), position)
}

fn Bucket.remove_from(edit self, position: Size) {
  claim every at: Size {
    @positions.has(at) == ((old @positions).has(at) and at < position)
  }

  @positions.truncate(@count_before(position))
}

fn Bucket.count_before(self, position: Int) -> Size {
  claim result == @positions.count(at => at < position)
  claim result <= @positions.size and every i, at in @positions { (at < position) == (i < result) }

  // Unless a pin is still to come, that's usually all of them.
  if @positions.last() is some(last) and last < position { return @positions.size }

  // Or it's none, at the start of a cap's span.
  if @positions.first() is some(first) and first >= position { return 0 }
  @positions.partition_point(at => at < position)
}
