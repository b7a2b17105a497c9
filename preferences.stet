// Works out how far a candidate is over each preference.

part of varied

// The preferences have a tally of their own, so that they can have no part in what fits.
type Pricing {
  preferences: List<Preference>,
  // Its limits are the preferences', in the same order.
  tally: Tally,
  // The tally's buckets for each candidate.
  buckets: List<List<Size>>,
}

// The page has the positions from the end of `shown` up to `end`.
fn Pricing.new<Item: Owned>(
  preferences: [Preference],
  seats: Map<Size, Size>,
  candidates: [Candidate<Item>],
  shown: [Candidate<Item>],
  end: Size,
) -> Pricing {
  limits = preferences.map(preference => preference.limit)
  var tally = Tally { limits, start: shown.size, end }
  buckets = tally.add_all(seats, candidates, shown)
  Pricing { preferences, tally, buckets }
}

// Counts a candidate that had no seat at a position.
fn Pricing.add<Item: Owned>(edit self, index: Size, candidates: [Candidate<Item>], position: Size) {
  @tally.add(@buckets[index], proof_only(candidates[index].groups), position)
}

fn Pricing.move_seats<Item: Owned>(
  edit self,
  seats: Map<Size, Size>,
  candidates: [Candidate<Item>],
  shown: [Candidate<Item>],
) {
  @tally.move_seats(seats, @buckets, candidates, shown)
}

fn Pricing.preference_of(self, number: Size) -> read Preference {
  @preferences[@tally.buckets[number].limit_number]
}

// How far a member at this position is over its bucket's limit, counting only those before it.
fn Tally.conceded(self, number: Size, position: Size) -> Int {
  bucket = @buckets[number]
  earlier = bucket.count_before(position)
  if bucket.limit is :spaced(_, gap) {
    if earlier == 0 { return 0 }
    return max(gap + 1 - (position - bucket.positions[earlier - 1]), 0)
  }

  span = @span(bucket.limit, position)
  max(earlier - bucket.count_before(span.from) + 1 - span.most, 0)
}
