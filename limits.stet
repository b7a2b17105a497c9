// Counts the members of each group, to tell which limits a candidate would break.

part of varied

// What one limit knows about one group, such as a cap on sellers about the seller Acme.
type Bucket {
  limit: Limit,
  group: Text,
  // Where the group's members are, in rising order. That includes pins that are still to come.
  positions: List<Size> = [],
}
  claim every a in 0..@positions.size {
    every b in 0..a { @positions[b] <= @positions[a] }
  }

type Tally {
  // The page that's being filled has the positions in start..end.
  start: Size,
  end: Size,
  buckets: List<Bucket> = [],
  // Finds a bucket by the number of its limit and the name of its group.
  numbers: Map<(Size, Text), Size> = Map(),
}
  claim @start <= @end

// How badly a candidate fits a position. Less is better, and the fields are compared in order, so
// any amount of spacing gives way before a cap does. The excess shares out what has to go over a
// limit, where otherwise the best-scoring group would take all of it.
type Strain { caps: Int = 0, spacings: Int = 0, excess: Int = 0 }

Strain is Ordered

fn Limit.facet(self) -> Str {
  match self {
    :per_page(facet, _) | :in_total(facet, _) | :spaced(facet, _) => facet
  }
}

// Returns the numbers of the buckets that these groups count toward, in the order of the limits.
fn Tally.buckets_for(edit self, limits: [Limit], groups: [Group]) -> List<Size> {
  claim if limits.is_empty() { result.is_empty() }

  var found = List<Size>()
  for limit_number, limit in limits {
    for (facet, group) in groups {
      if facet != limit.facet() { continue }
      number = @numbers.get_or_insert((limit_number, group), @buckets.size)
      if number == @buckets.size { @buckets.push(Bucket { limit, group }) }
      found.push_unique(number)
    }
  }

  found
}

// Counts an item at a position toward each of its buckets.
fn Tally.add(edit self, buckets: [Size], position: Size) {
  for number in buckets {
    edit bucket = @buckets[number]
    bucket.positions.insert(bucket.count_before(position), position)
  }
}

fn Bucket.count_before(self, position: Int) -> Size {
  claim result == @positions.count(at => at < position)

  @positions.partition_point(at => at < position)
}

// What a limit asks of an item at some position: at most `most` of its group in from..to.
type Span { from: Int, to: Int, most: Size }

fn Tally.span(self, limit: Limit, position: Size) -> Span {
  match limit {
    :per_page(_, most) => Span { from: @start, to: @end, most }
    :in_total(_, most) => Span { from: 0, to: Int.max_value(), most }
    :spaced(_, gap) => Span { from: position - gap, to: position + gap + 1, most: 1 }
  }
}

// By how many a bucket would be over its limit with one more member at this position, once the pins
// are in too. It's 0 or less if there's room.
fn Tally.excess(self, number: Size, position: Size) -> Int {
  claim (result <= 0) == @has_room(number, position)

  bucket = @buckets[number]
  span = @span(bucket.limit, position)
  bucket.count_before(span.to) - bucket.count_before(span.from) + 1 - span.most
}

// Whether a member at this position is one too many, counting only those before it. So of two that
// clash, it's the later one that's reported.
fn Tally.is_breach(self, number: Size, position: Size) -> Bool {
  bucket = @buckets[number]
  span = @span(bucket.limit, position)
  bucket.count_before(position) - bucket.count_before(span.from) >= span.most
}

fn Tally.strain(self, buckets: [Size], position: Size) -> Strain {
  claim if buckets.is_empty() { result == Strain {} }
  claim @is_measured_by(result, buckets, position)

  var strain = Strain {}
  for number in buckets {
    excess = @excess(number, position)
    if excess <= 0 { continue }
    if @buckets[number].limit is :spaced(_, _) { strain.spacings += 1 } else { strain.caps += 1 }
    strain.excess += excess
  }

  strain
}
