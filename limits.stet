// Counts the members of each group, to tell which limits a candidate would break.

part of varied

// What one limit knows about one group, such as a cap on sellers about the seller Acme.
type Bucket {
  limit: Limit,
  limit_number: Size,
  group: Text,
  // Where the group's members are, in rising order. That includes pins that are still to come.
  positions: List<Size> = [],
}
  claim every a in 0..@positions.size {
    every b in 0..a { @positions[b] < @positions[a] }
  }

type Tally {
  limits: List<Limit>,
  // The page that's being filled has the positions in start..end.
  start: Size,
  end: Size,
  buckets: List<Bucket> = [],
  // Finds a bucket by the number of its limit and the name of its group.
  numbers: Map<(Size, Text), Size> = Map(),
}
  claim @start <= @end
  claim every key, number in @numbers {
    number < @buckets.size
      and @buckets[number].limit_number == key.0
      and @buckets[number].group == key.1
  }
  claim every number, bucket in @buckets {
    bucket.limit_number < @limits.size
      and bucket.limit == @limits[bucket.limit_number]
      and @numbers.get((bucket.limit_number, bucket.group)) == number
  }

// How badly a candidate fits a position. Less is better, and the fields are compared in order, so
// any amount of spacing gives way before a cap does.
type Strain {
  // It would be reported for breaking a cap. That's worse than taking the room of a pin to come.
  breaks_a_cap: Bool = false,
  // How many caps would have no room for it, once the pins are in too.
  caps: Int = 0,
  // Minus the distance to its nearest repeat, so that farther is better and none at all is best.
  closeness: Int = Int.min_value(),
  // How many spacing rules would have no room for it.
  spacings: Int = 0,
  // This shares out what has to go beyond a limit, where otherwise the best-scoring group would
  // take all of it. It's a sum over every bucket, so only an i128 is sure to hold it.
  excess: i128 = 0,
}

Strain is Ordered

fn Limit.facet(self) -> Str {
  match self {
    :per_page(facet, _) | :in_total(facet, _) | :spaced(facet, _) => facet
  }
}

// Returns the numbers of the buckets that these groups count toward, in the order of the limits.
fn Tally.buckets_for(edit self, groups: [Group]) -> List<Size> {
  claim @lists(result, groups) and @extends(old self) and @has_same_members(old self)
  claim if @limits.is_empty() { result.is_empty() }

  var found = List<Size>()
  for limit_number in 0..@limits.size {
    invariant @are_in_order(found)
      and every number in found { @limit_number_of(number) <= limit_number }

    for at, (facet, group) in groups {
      invariant @lists_only(found, groups) and @extends(old self) and @has_same_members(old self)
      invariant @are_in_order(found)
        and every number in found { @limit_number_of(number) <= limit_number }
      invariant every done in 0..limit_number {
        every each in groups { @lists_one(found, done, each) }
      }

      invariant every done in 0..at { @lists_one(found, limit_number, groups[done]) }

      if facet == @limits[limit_number].facet() {
        found.push_unique(@bucket_for(limit_number, group))
      }
    }
  }

  found
}

// Returns the number of a bucket, which starts out empty if it's new.
fn Tally.bucket_for(edit self, limit_number: Size, group: Text) -> Size {
  proved require limit_number < @limits.size

  claim @numbers.get((limit_number, group)) == result
  claim @extends(old self) and @has_same_members(old self)

  number = @numbers.get_or_insert((limit_number, group), @buckets.size)
  if number == @buckets.size {
    @buckets.push(Bucket { limit: @limits[limit_number], limit_number, group })
  }

  number
}

// Returns the buckets of each candidate.
fn Tally.buckets_for_each<Item: Owned>(
  edit self,
  candidates: [Candidate<Item>],
) -> List<List<Size>> {
  claim result.size == candidates.size and @lists_each(result, candidates)
  claim @extends(old self) and @has_same_members(old self)
  claim if @limits.is_empty() {
    every numbers in result { numbers.is_empty() }
  }

  if @limits.is_empty() { return List.filled_by(candidates.size, _ => List<Size>()) }

  var lists = List<List<Size>>()
  lists.reserve(candidates.size)
  for index, candidate in candidates {
    invariant lists.size == index and @lists_each(lists, candidates)

    numbers = @buckets_for(candidate.groups)
    lists.push(numbers)
  }

  lists
}

// Counts an item of these groups at a position that has nothing yet. `buckets` are the groups'.
fn Tally.add(edit self, buckets: [Size], groups: ProofOnly<List<Group>>, position: Size) {
  proved require @lists(buckets, groups), @is_open(position)

  claim @extends(old self) and @has_added(old self, groups, position)
  claim @stays_full(old self)

  for done, number in buckets {
    invariant @extends(old self)
      and identical(@numbers, old @numbers)
      and @buckets.size == old @buckets.size
    invariant @stays_full(old self)
    invariant every other in 0..@buckets.size {
      every at: Size {
        @buckets[other].positions.has(at)
          == ((old @buckets)[other].positions.has(at)
            or (at == position and buckets[..done].has(other)))
      }
    }

    @buckets[number].add(position)
  }
}

// Counts the earlier pages and the seats, and returns the buckets of each candidate.
fn Tally.add_all<Item: Owned>(
  edit self,
  seats: Map<Size, Size>,
  candidates: [Candidate<Item>],
  shown: [Candidate<Item>],
) -> List<List<Size>> {
  proved require @buckets.is_empty(), are_to_come(seats, candidates, shown)

  claim @extends(old self) and @counts(shown, seats, candidates)
  claim result.size == candidates.size and @lists_each(result, candidates)
  claim if @limits.is_empty() {
    every numbers in result { numbers.is_empty() }
  }

  @add_shown(shown)
  buckets = @buckets_for_each(candidates)
  @add_seats(seats, buckets, candidates, shown)
  buckets
}

// Counts the earlier pages.
fn Tally.add_shown<Item: Owned>(edit self, shown: [Candidate<Item>]) {
  proved require @buckets.is_empty()

  claim @extends(old self) and @counts_first(shown.size, shown)

  for position, earlier in shown {
    invariant @extends(old self) and @counts_first(position, shown)

    numbers = @buckets_for(earlier.groups)
    @add(numbers, proof_only(earlier.groups), position)
  }
}

// Counts each held candidate at its seat. `buckets` has an item for each candidate.
fn Tally.add_seats<Item: Owned>(
  edit self,
  seats: Map<Size, Size>,
  buckets: [List<Size>],
  candidates: [Candidate<Item>],
  shown: [Candidate<Item>],
) {
  proved require @counts_first(shown.size, shown)
  proved require buckets.size == candidates.size and @lists_each(buckets, candidates)
  proved require are_to_come(seats, candidates, shown)

  claim @extends(old self) and @counts(shown, seats, candidates)

  for position, index in seats {
    invariant every limit_number, limit in @limits {
      every group: Group {
        every at: Size {
          if limit.is_about(group.0) {
            @has(limit_number, group.1, at)
              == (has_member(at, group, shown, seats, candidates) and not _rest.has(at))
          }
        }
      }
    }

    proof lists_last(old self, self, buckets[index], candidates[index].groups)
    @add(buckets[index], proof_only(candidates[index].groups), position)
  }
}

// Counts the held candidates at these seats, in place of the ones that they had.
fn Tally.move_seats<Item: Owned>(
  edit self,
  seats: Map<Size, Size>,
  buckets: [List<Size>],
  candidates: [Candidate<Item>],
  shown: [Candidate<Item>],
) {
  proved require @counts_entries(shown), are_to_come(seats, candidates, shown)
  proved require buckets.size == candidates.size and @lists_each(buckets, candidates)

  claim @extends(old self) and @counts(shown, seats, candidates)
  claim @lists_each(buckets, candidates)

  @remove_seats(shown.size)
  @add_seats(seats, buckets, candidates, shown)
}

// Stops counting the seats, which are all the members from this position on.
fn Tally.remove_seats(edit self, position: Size) {
  claim @extends(old self) and @has_only_before(old self, position)

  for number in 0..@buckets.size { @buckets[number].remove_from(position) }
}

fn Bucket.add(edit self, position: Size) {
  proved require not @positions.has(position)

  claim every at: Size {
    @positions.has(at) == ((old @positions).has(at) or at == position)
  }

  @positions.insert(@count_before(position), position)
}

fn Bucket.remove_from(edit self, position: Size) {
  claim every at: Size {
    @positions.has(at) == ((old @positions).has(at) and at < position)
  }

  @positions.truncate(@count_before(position))
}

fn Bucket.count_before(self, position: Int) -> Size {
  claim result == @positions.count(at => at < position)
  claim result <= @positions.size and every i, at in @positions { (at < position) == (i < result) }

  // Unless a pin is still to come, that's usually all of them.
  if @positions.last() is some(last) and last < position { return @positions.size }

  // Or it's none, at the start of a cap's span.
  if @positions.first() is some(first) and first >= position { return 0 }
  @positions.partition_point(at => at < position)
}

// Whether an entry at this position would be reported for breaking the bucket's limit.
fn Tally.is_breach(self, number: Size, position: Size) -> Bool {
  proved require number < @buckets.size

  claim if @start <= position <= @end { result == @is_broken(number, position) }

  @excess(number, position, Window.before(position)) > 0
}

fn Tally.strain(self, buckets: [Size], position: Size) -> Strain {
  proved require every number in buckets { number < @buckets.size }

  claim never panics
  claim terminates
  claim if buckets.is_empty() { result == Strain {} }
  claim @is_measured_by(result, buckets, position)
  claim result.caps == @full_cap_count(buckets, position)
    and @is_closeness(result.closeness, buckets, position)

  var strain = Strain {}
  for done, number in buckets {
    invariant strain.caps + strain.spacings <= done and strain.excess <= done * (1 << 57)
    invariant @is_measured_by(strain, buckets[..done], position)
    invariant strain.caps == @full_cap_count(buckets[..done], position)
    invariant @is_closeness(strain.closeness, buckets[..done], position)

    excess = @excess(number, position, Window.with_seats())
    if excess <= 0 { continue }
    strain.excess += excess
    if @buckets[number].limit is :spaced(_, _) {
      strain.spacings += 1
      distance = @buckets[number].distance_from(position, Window.with_seats())
      strain.closeness = max(strain.closeness, -distance)
    } else {
      strain.caps += 1
      if @is_breach(number, position) { strain.breaks_a_cap = true }
    }
  }

  strain
}
