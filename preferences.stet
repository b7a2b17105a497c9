// Works out how far a candidate is over each preference, and what that costs it.

part of varied

// The preferences have a tally of their own, so that they can have no part in what fits.
type Pricing {
  preferences: List<Preference>,
  // Its limits are the preferences', in the same order.
  tally: Tally,
  // The tally's buckets for each candidate.
  buckets: List<List<Size>>,
}

// The page has the positions from the end of `shown` up to `end`.
fn Pricing.new<Item: Owned>(
  preferences: [Preference],
  seats: Map<Size, Size>,
  candidates: [Candidate<Item>],
  shown: [Candidate<Item>],
  end: Size,
) -> Pricing {
  limits = preferences.map(preference => preference.limit)
  var tally = Tally { limits, start: shown.size, end }
  buckets = tally.add_all(seats, candidates, shown)
  Pricing { preferences, tally, buckets }
}

// Counts a candidate that had no seat at a position.
fn Pricing.add<Item: Owned>(edit self, index: Size, candidates: [Candidate<Item>], position: Size) {
  @tally.add(@buckets[index], proof_only(candidates[index].groups), position)
}

fn Pricing.move_seats<Item: Owned>(
  edit self,
  seats: Map<Size, Size>,
  candidates: [Candidate<Item>],
  shown: [Candidate<Item>],
) {
  @tally.move_seats(seats, @buckets, candidates, shown)
}

fn Pricing.preference_of(self, number: Size) -> read Preference {
  @preferences[@tally.buckets[number].limit_number]
}

// What a candidate would be charged at a position. Each preference's amounts are added up before
// they're priced, so that rounding doesn't depend on the order of the candidate's groups.
fn Pricing.charge(self, index: Size, position: Size) -> F64 {
  numbers = @buckets[index]
  var charge = 0.0, at = 0
  for limit_number, preference in @preferences {
    var amount: i128 = 0
    while at < numbers.size and @tally.buckets[numbers[at]].limit_number == limit_number {
      amount += @tally.overrun(numbers[at], position)
      at += 1
    }

    charge += preference.price * F64(amount)
  }

  charge
}

// Adds each bucket that charges a candidate more than 0 at the position to `charged`.
fn Pricing.note_charged(self, edit charged: List<Size>, index: Size, position: Size) {
  for number in @buckets[index] {
    if @preference_of(number).price > 0.0 and @tally.overrun(number, position) > 0 {
      charged.push_unique(number)
    }
  }
}

// How far one more member at this position would be over a bucket's limit, once the pins are in.
fn Tally.overrun(self, number: Size, position: Size) -> Int {
  bucket = @buckets[number]
  :spaced(_, gap) = bucket.limit else return max(@excess(number, position), 0)
  if bucket.positions.is_empty() { return 0 }
  max(gap + 1 - bucket.distance_from(position), 0)
}

// How far a member at this position is over its bucket's limit, counting only those before it.
fn Tally.conceded(self, number: Size, position: Size) -> Int {
  bucket = @buckets[number]
  earlier = bucket.count_before(position)
  if bucket.limit is :spaced(_, gap) {
    if earlier == 0 { return 0 }
    return max(gap + 1 - (position - bucket.positions[earlier - 1]), 0)
  }

  span = @span(bucket.limit, position)
  max(earlier - bucket.count_before(span.from) + 1 - span.most, 0)
}
