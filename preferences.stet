// Works out what the preferences charge a candidate, and which of them an entry concedes.

part of varied

// The preferences have a tally of their own, so that they can have no part in what fits. It
// keeps every entry, and each question put to it leaves out the forgotten ones.
type Pricing {
  preferences: List<Preference>,
  // Its limits are the preferences', in the same order.
  tally: Tally,
}
  claim @tally.limits.size == @preferences.size
  claim every number, preference in @preferences { @tally.limits[number] == preference.limit }

// The page has the positions from the end of `shown` up to `end`.
fn Pricing.new<Item: Owned>(
  preferences: [Preference],
  seats: Map<Size, Size>,
  candidates: [Candidate<Item>],
  shown: [Candidate<Item>],
  end: Size,
) -> Pricing {
  proved require shown.size <= end, are_to_come(seats, candidates, shown)

  claim identical(result.preferences, preferences)
  claim result.tally.start == shown.size and result.tally.end == end
  claim result.tally.agrees_with(shown, seats, candidates)

  limits = preferences.map(preference => preference.limit)
  Pricing { preferences, tally: Tally.new(limits, seats, candidates, shown, end) }
}

fn Pricing.preference_of(self, number: Size) -> read Preference {
  proved require number < @tally.buckets.size

  claim never panics

  @preferences[@tally.buckets[number].limit_number]
}

// What a candidate would be charged at a position. Each preference's amounts are added up before
// they're priced, so that rounding doesn't depend on the order of the candidate's groups.
fn Pricing.charge(self, index: Size, forgotten: Size, position: Size) -> F64 {
  proved require index < @tally.buckets_of.size, @tally.are_in_order(@tally.buckets_of[index])
  proved require every number in @tally.buckets_of[index] { number < @tally.buckets.size }
  proved require forgotten <= position <= @tally.end

  claim never panics
  claim terminates
  claim identical(
    result,
    @charge_for(@tally.buckets_of[index], @preferences.size, forgotten, position),
  )
  claim result == 0.0
    or any number in @tally.buckets_of[index] { @charges(number, forgotten, position) }

  numbers = @tally.buckets_of[index]
  var charge = 0.0, at = 0
  for limit_number, preference in @preferences {
    invariant every i, number in numbers {
      (@tally.limit_number_of(number) < limit_number) == (i < at)
    }

    // The charge so far is that of the earlier preferences.
    invariant identical(charge, @charge_for(numbers, limit_number, forgotten, position))

    var amount: i128 = 0
    while at < numbers.size and @tally.buckets[numbers[at]].limit_number == limit_number {
      invariant 0 <= at <= numbers.size and 0 <= amount <= at * (1 << 57)
      invariant every i, number in numbers {
        if i < at {
          @tally.limit_number_of(number) <= limit_number
        } else {
          @tally.limit_number_of(number) >= limit_number
        }
      }

      invariant amount == @tally.amount_for(numbers[..at], limit_number, forgotten, position)
      invariant amount == 0
        or preference.price == 0.0
        or any number in numbers { @charges(number, forgotten, position) }

      amount += @tally.overrun(numbers[at], position, Window.with_seats(forgotten))
      at += 1
    }

    prove amount == @tally.amount_for(numbers, limit_number, forgotten, position)
    charge += preference.cost_of(amount)
  }

  charge
}

// The amount is made a float in two parts, since the prover knows nothing about `F64` of an i128.
fn Preference.cost_of(self, amount: i128) -> F64 {
  proved require 0 <= amount < 1 << 124

  claim never panics
  claim identical(result, cost(@price, amount))

  @price * (F64(Int(amount / (1 << 62))) * F64(1 << 62) + F64(Int(amount % (1 << 62))))
}

// Adds each bucket that charges a candidate more than 0 at the position to `charged`.
fn Pricing.note_charged(
  self,
  edit charged: List<Size>,
  index: Size,
  forgotten: Size,
  position: Size,
) {
  proved require index < @tally.buckets_of.size
  proved require every number in @tally.buckets_of[index] { number < @tally.buckets.size }
  proved require forgotten <= position <= @tally.end

  claim every number: Size {
    charged.has(number)
      == ((old charged).has(number)
        or (@tally.buckets_of[index].has(number) and @charges(number, forgotten, position)))
  }

  window = Window.with_seats(forgotten)
  for number in @tally.buckets_of[index] {
    if @preference_of(number).price > 0.0 and @tally.overrun(number, position, window) > 0 {
      charged.push_unique(number)
    }
  }
}

// The preferences that a candidate is over by going in the next position.
fn Draft.concessions_by(self, index: Size) -> List<Concession> {
  proved require index < @candidates.size

  claim never panics
  claim @are_concessions_of(result, index, @pricing.tally.buckets_of[index])

  position = @shown.size
  var concessions = List<Concession>()
  for at, number in @pricing.tally.buckets_of[index] {
    invariant @are_concessions_of(concessions, index, @pricing.tally.buckets_of[index][..at])

    amount = @pricing.tally.overrun(number, position, Window.before(position, @forgotten))
    if amount > 0 {
      concessions.push(Concession {
        position,
        id: @candidates[index].id,
        preference: @pricing.preference_of(number),
        group: @pricing.tally.buckets[number].group,
        amount,
      })
    }
  }

  concessions
}
