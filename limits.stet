// Counts the members of each group, to tell which limits a candidate would break.

part of varied

// What one limit knows about one group, such as a cap on sellers about the seller Acme.
type Bucket {
  limit: Limit,
  group: Text,
  // Where the group's members are, in rising order.
  positions: List<Size> = [],
}

type Tally {
  // The page that's being filled has the positions in start..end.
  start: Size,
  end: Size,
  buckets: List<Bucket> = [],
  // Finds a bucket by the number of its limit and the name of its group.
  numbers: Map<(Size, Text), Size> = Map(),
}

// How badly a candidate fits a position. Less is better, and the fields are compared in order, so
// any amount of spacing gives way before a cap does. The excess shares out what has to go over a
// limit, where otherwise the best-scoring group would take all of it.
type Strain { caps: Int = 0, spacings: Int = 0, excess: Int = 0 }

Strain is Ordered

fn Limit.facet(self) -> Str {
  match self {
    :per_page(facet, _) | :in_total(facet, _) | :spaced(facet, _) => facet
  }
}

// Returns the numbers of the buckets that these groups count toward, in the order of the limits.
fn Tally.buckets_for(edit self, limits: [Limit], groups: [Group]) -> List<Size> {
  var found = List<Size>()
  for limit_number, limit in limits {
    for (facet, group) in groups {
      if facet != limit.facet() { continue }
      number = @numbers.get_or_insert((limit_number, group), @buckets.size)
      if number == @buckets.size { @buckets.push(Bucket { limit, group }) }
      found.push_unique(number)
    }
  }

  found
}

// Counts an item at a position toward each of its buckets.
fn Tally.add(edit self, buckets: [Size], position: Size) {
  for number in buckets {
    edit bucket = @buckets[number]
    bucket.positions.insert(bucket.count_before(position), position)
  }
}

fn Bucket.count_before(self, position: Int) -> Size {
  @positions.partition_point(at => at < position)
}

// By how many a bucket would be over its limit with one more member at this position. It's 0 or
// less if there's room.
fn Tally.excess(self, number: Size, position: Size) -> Int {
  bucket = @buckets[number]
  (from, to, most) = match bucket.limit {
    :per_page(_, most) => (@start, @end, most)
    :in_total(_, most) => (0, @end, most)
    :spaced(_, gap) => (position - gap, position + gap + 1, 1)
  }

  bucket.count_before(to) - bucket.count_before(from) + 1 - most
}

fn Tally.strain(self, buckets: [Size], position: Size) -> Strain {
  var strain = Strain {}
  for number in buckets {
    excess = @excess(number, position)
    if excess <= 0 { continue }
    if @buckets[number].limit is :spaced(_, _) { strain.spacings += 1 } else { strain.caps += 1 }
    strain.excess += excess
  }

  strain
}
