// Works out which limits a candidate would break, and how badly it fits them.

part of varied

// How badly a candidate fits a position. Less is better, and the fields are compared in order, so
// any amount of spacing gives way before a cap does.
type Strain {
  // It would be reported for breaking a cap. That's worse than taking the room of a pin to come.
  breaks_a_cap: Bool = false,
  // How many caps would have no room for it, once the pins are in too.
  caps: Int = 0,
  // Minus the distance to its nearest repeat, so that farther is better and none at all is best.
  closeness: Int = Int.min_value(),
  // How many spacing rules would have no room for it.
  spacings: Int = 0,
  // This shares out what has to go beyond a limit, where otherwise the best-scoring group would
  // take all of it. It's a sum over every bucket, so only an i128 is sure to hold it.
  excess: i128 = 0,
}

Strain is Ordered

// Whether an entry at this position would be reported for breaking the bucket's limit.
fn Tally.is_breach(self, number: Size, position: Size) -> Bool {
  proved require number < @buckets.size

  claim if @start <= position <= @end { result == @is_broken(number, position) }

  @excess(number, position, Window.before(position)) > 0
}

fn Tally.strain(self, buckets: [Size], position: Size) -> Strain {
  proved require every number in buckets { number < @buckets.size }

  claim never panics
  claim terminates
  claim if buckets.is_empty() { result == Strain {} }
  claim @is_measured_by(result, buckets, position)
  claim result.caps == @full_cap_count(buckets, position)
    and @is_closeness(result.closeness, buckets, position)

  var strain = Strain {}
  for done, number in buckets {
    invariant strain.caps + strain.spacings <= done and strain.excess <= done * (1 << 57)
    invariant @is_measured_by(strain, buckets[..done], position)

    excess = @excess(number, position, Window.with_seats())
    if excess <= 0 { continue }
    strain.excess += excess
    if @buckets[number].limit is :spaced(_, _) {
      strain.spacings += 1
      distance = @buckets[number].distance_from(position, Window.with_seats())
      strain.closeness = max(strain.closeness, -distance)
    } else {
      strain.caps += 1
      strain.breaks_a_cap = strain.breaks_a_cap or @is_breach(number, position)
    }
  }

  strain
}

// The limits that a candidate breaks by going in the next position.
fn Draft.breaches_by(self, index: Size) -> List<Breach> {
  proved require index < @candidates.size

  spec entry = @candidates[index]
  claim every breach in result {
    is_real_breach(breach, @tally.limits, entry, @shown, @tally.start)
  }

  claim are_reported(result, @tally.limits, entry, @shown, @tally.start)

  proof breaches_are_real(self, index)
  position = @shown.size
  var breaches = List<Breach>()
  for at, number in @tally.buckets_of[index] {
    invariant every breach in breaches {
      is_real_breach(breach, @tally.limits, entry, @shown, @tally.start)
    }

    invariant every done in @tally.buckets_of[index][..at] {
      if @tally.is_broken(done, position) {
        any breach in breaches {
          breach.position == position
            and breach.limit == @tally.buckets[done].limit
            and breach.group == @tally.buckets[done].group
        }
      }
    }

    if @tally.is_breach(number, position) {
      bucket = @tally.buckets[number]
      breaches.push(Breach {
        position,
        id: @candidates[index].id,
        limit: bucket.limit,
        group: bucket.group,
      })
    }
  }

  breaches
}
