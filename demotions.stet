// Records why each candidate was passed over for a less relevant one.

part of varied

// All that has held one candidate back on this page. It's kept as numbers until the page is full,
// since a candidate may be passed over at every position.
type Setback {
  // The first position that it was passed over for.
  position: Size,
  full_buckets: List<Size> = [],
  resemblance: Resemblance? = none,
  is_behind_pin: Bool = false,
}

// Notes why the next position goes to this slot, and not to each of the more relevant ones.
fn Draft.pass_over<Item: Owned, E>(edit self, slot: Size, likeness: fn(Item, Item) -> F64 fails E)
    fails Problem | E {
  claim if slot == 0 { identical(self, old self) }
  claim if @variety == 0.0 or is_always_finite(likeness) { succeeds }
  claim if succeeds and (old self).knows(likeness) { @knows(likeness) }

  position = @shown.size
  winner = @waiting[slot]
  winning_strain = @strain(winner)
  for earlier_slot in 0..slot {
    invariant if (old self).knows(likeness) { @knows(likeness) }

    index = @waiting[earlier_slot]
    var setback = @setbacks[index].take() else Setback { position }
    if @seating.seats[index] is not none {
      // Its own pin is the only reason.
    } else if @seating.seats[winner] is not none {
      setback.is_behind_pin = true
    } else if @strain(index) == winning_strain {
      @compare(index, floor: none, likeness)
      setback.resemblance = @resemblances[index]
    } else {
      for number in @buckets[index] {
        if @tally.excess(number, position) > 0 { setback.full_buckets.push_unique(number) }
      }
    }

    @setbacks[index] = setback
  }
}

// Returns the demotions of these candidates, in the same order.
fn Draft.demotions(self, indexes: [Size]) -> List<Demotion> {
  indexes.filter_map(index => {
    setback = try @setbacks[index]
    Demotion {
      id: @candidates[index].id,
      position: setback.position,
      reasons: @reasons(index, setback),
    }
  })
}

fn Draft.reasons(self, index: Size, setback: Setback) -> List<Reason> {
  if @seating.seats[index] is some(position) { return [:pinned_at(position)] }

  var reasons = List<Reason>()
  for number in @buckets[index] {
    bucket = @tally.buckets[number]
    if setback.full_buckets.has(number) { reasons.push(:would_break(bucket.limit, bucket.group)) }
  }

  if setback.resemblance is some(closest) {
    reasons.push(:resembles(@shown[closest.position].id, closest.likeness))
  }

  if setback.is_behind_pin { reasons.push(:behind_pin) }
  reasons
}
