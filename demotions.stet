// Records why each candidate was passed over for a less relevant one.

part of varied

// All that has held one candidate back on this page. It's kept as numbers until the page is full,
// since a candidate may be passed over at every position.
type Setback {
  // The first position that it was passed over for.
  position: Size,
  full_buckets: List<Size> = [],
  // These are buckets of the preferences' tally.
  charged_buckets: List<Size> = [],
  resemblance: Resemblance? = none,
  is_behind_pin: Bool = false,
}

// Notes why the next position goes to the winner, and not to each of these more relevant ones.
fn Draft.pass_over<Item: Owned, E>(
  edit self,
  losers: [Size],
  winner: Size,
  likeness: fn(Item, Item) -> F64 fails E,
) fails Problem | E {
  proved require @is_usual(winner) or @saves_caps(winner)
  proved require every index in losers { @is_ahead(index, winner) }

  spec entry = old @candidates[winner]
  spec was_true = (old self).knows(likeness)
    and (old self).is_seated()
    and (old self).wins(winner, likeness)
    and (old self).has_true_setbacks(old @shown + [entry], likeness)
  claim if succeeds and was_true { @has_true_setbacks(@shown + [entry], likeness) }
  claim if losers.is_empty() { identical(self, old self) }
  claim if @variety == 0.0 or is_always_finite(likeness) { succeeds }
  claim if fails Problem.likeness_not_finite(_, id) { (old self).has_on_page(id) }
  claim if succeeds and (old self).knows(likeness) { @knows(likeness) }
  claim if succeeds {
    are_passed_over(losers, old @setbacks, @setbacks, @shown.size)
  }

  position = @shown.size
  winning_strain = @strain(winner)
  for index in losers {
    invariant if (old self).knows(likeness) { @knows(likeness) }
    invariant if was_true { @has_true_setbacks(@shown + [entry], likeness) }

    proof reasons_grow(@setting(), index, @shown, entry, likeness)
    prove overtakes(entry, @candidates, index, @shown)
    var setback = @setbacks[index].take() else Setback { position }
    prove if was_true {
      setback.is_true(index, @setting(), @tally.buckets, @pricing, @shown + [entry], likeness)
    }

    if @seating.seats[index] is not none {
      // Its own pin is the only reason.
    } else if @seating.seats[winner] == position {
      proof seat_holds_back(self, index, likeness)
      setback.is_behind_pin = true
    } else if @strain(index) == winning_strain {
      charge = @charge(index)
      @compare(index, charge, floor: none, likeness)
      prove if was_true {
        @wins_over(winner, index, likeness) and @prefers(winner, index, likeness)
      }

      proof resemblance_holds_back(self, index, winner, likeness)
      proof charges_hold_back(self, index, likeness)
      if charge > 0.0 {
        @pricing.note_charged(edit setback.charged_buckets, index, @forgotten, position)
      }

      // Each charge that was just noted is a true reason.
      prove if was_true {
        setback.is_true(index, @setting(), @tally.buckets, @pricing, @shown + [entry], likeness)
      }

      // With no charge it can only have lost on variety, and with one, that may have had no part.
      if charge == 0.0 or @variety * @resemblances[index].likeness > 0.0 {
        setback.resemblance = @resemblances[index]
      }
    } else {
      prove not @tally.fits_all(@tally.buckets_of[index], position)
      proof full_buckets_hold_back(self, index, likeness)
      @tally.note_full(edit setback.full_buckets, @tally.buckets_of[index], position)
    }

    prove if was_true {
      setback.is_true(index, @setting(), @tally.buckets, @pricing, @shown + [entry], likeness)
    }

    @setbacks[index] = setback
  }
}

// Adds each of these buckets that has no room at the position to `full`.
fn Tally.note_full(self, edit full: List<Size>, buckets: [Size], position: Size) {
  proved require every number in buckets { number < @buckets.size }

  claim every number: Size {
    full.has(number)
      == ((old full).has(number) or (buckets.has(number) and not @has_room(number, position)))
  }

  for number in buckets {
    if @excess(number, position, Window.with_seats()) > 0 { full.push_unique(number) }
  }
}

// Returns the demotions, most relevant first.
fn Draft.demotions(self, pins: [Pin]) -> List<Demotion> {
  proved require @has_notes(), @ranks_the_unseen()
  proved require identical(@pins, pins), are_consistent(pins)

  claim never panics
  claim every demotion in result { @gives_all(demotion) and names_own_pin(demotion, pins) }
  claim lists_all_overtaken(result, @candidates, @shown, @tally.start)
  claim every demotion in result { is_explained(demotion, @candidates, @shown, @tally.start) }

  proof overtaken_were_unseen(@candidates, @shown, @tally.start)
  pinned = Map.of(pins, pin => (pin.id, pin.position))
  var demotions = List<Demotion>()
  for at, index in @queue.ranking {
    invariant every done in @queue.ranking[..at] {
      if @setbacks[done] is some(noted) {
        any demotion in demotions {
          demotion.id == @candidates[done].id and demotion.position == noted.position
        }
      }
    }

    setback = @setbacks[index] else continue
    id = @candidates[index].id
    reasons = @reasons(index, setback, pinned.get(id))
    demotions.push(Demotion { id, position: setback.position, reasons })
  }

  demotions
}

fn Draft.reasons(self, index: Size, setback: Setback, pinned_at: Size?) -> List<Reason> {
  proved require index < @candidates.size and identical(@setbacks[index], some(setback))
  proved require not @shown.is_empty()
  proved require (pinned_at else -1) == pinned_position(@pins, @candidates[index].id)

  claim never panics
  claim not result.is_empty()
  claim every reason in result { @gives(reason, index) }
  claim every reason in result {
    if reason is :pinned_at(position) { pinned_at == position }
  }

  // Unless an earlier page had its pin's position, it was held whenever it was passed over.
  if pinned_at is some(position) and position >= @tally.start { return [:pinned_at(position)] }

  var reasons = List<Reason>()
  for at, number in @tally.buckets_of[index] {
    invariant every done in @tally.buckets_of[index][..at] {
      not setback.full_buckets.has(done) or not reasons.is_empty()
    }

    bucket = @tally.buckets[number]
    if setback.full_buckets.has(number) { reasons.push(:would_break(bucket.limit, bucket.group)) }
  }

  spec broken = reasons.size
  for at, number in @pricing.tally.buckets_of[index] {
    invariant reasons.size >= broken and every done in @pricing.tally.buckets_of[index][..at] {
      not setback.charged_buckets.has(done) or not reasons.is_empty()
    }

    if setback.charged_buckets.has(number) {
      group = @pricing.tally.buckets[number].group
      reasons.push_unique(:charged_for(@pricing.preference_of(number), group))
    }
  }

  if setback.resemblance is some(closest) {
    reasons.push(:resembles(@shown[closest.position].id, closest.likeness))
  }

  if setback.is_behind_pin { reasons.push(:behind_pin) }
  reasons
}
