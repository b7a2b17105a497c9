// Works out where each pinned candidate goes, before any other position is filled.

part of varied

type Seating {
  // The index of the candidate that each reserved position is for.
  holders: Map<Size, Size> = Map(),
  // For each index, the position that's reserved for it.
  seats: List<Size?>,
  missed: List<MissedPin> = [],
}

// Two pins for one position or one item can't both be kept, and nothing says which should win.
fn check_pins(pins: [Pin]) fails Problem {
  claim succeeds == are_consistent(pins)

  var positions = Set<Size>(), ids = Set<Str>()
  for at, pin in pins {
    invariant are_consistent(pins[..at])
    invariant every position: Size {
      positions.has(position) == any earlier in pins[..at] { earlier.position == position }
    }

    invariant every id: Str {
      ids.has(id) == any earlier in pins[..at] { earlier.id == id }
    }

    if not positions.add(pin.position) { fail Problem.position_pinned_twice(pin.position) }
    if not ids.add(pin.id) { fail Problem.id_pinned_twice(pin.id) }
  }
}

// Seats the pins of this page and of all later ones, so that the limits can leave room for them.
fn seat_pins<Item: Owned>(
  pins: [Pin],
  candidates: [Candidate<Item>],
  shown: [Candidate<Item>],
  waiting: [Size],
) -> Seating {
  proved require are_consistent(pins), has_distinct_ids(candidates)
  proved require every index in waiting {
    index < candidates.size and not has_id(shown, candidates[index].id)
  }

  claim if pins.is_empty() {
    result.holders.is_empty() and result.seats.all(seat => seat is none)
  }

  claim every _, index in result.holders { index < candidates.size }
  claim every pin in pins { result.keeps(pin, candidates, waiting, shown.size) }

  var seating = Seating { seats: List<Size?>.filled(candidates.size, none) }
  if pins.is_empty() { return seating }

  var shown_at = Map<Str, Size>(), indexes = Map<Str, Size>()
  for position, earlier in shown {
    invariant every id, _ in shown_at { has_id(shown, id) }

    shown_at[earlier.id] = position
  }

  for slot, index in waiting {
    invariant every done in waiting[..slot] { indexes.get(candidates[done].id) == done }
    invariant every id, found in indexes { found < candidates.size and candidates[found].id == id }

    indexes[candidates[index].id] = index
  }

  list_end = shown.size + waiting.size
  var past_the_end = List<Size>()
  in_order = pins.sorted_by(pin => pin.position)
  prove are_consistent(in_order)
  for at, pin in in_order {
    invariant every done in in_order[..at] { seating.keeps(done, candidates, waiting, shown.size) }

    invariant every _, index in seating.holders {
      index < candidates.size and any done in in_order[..at] { done.id == candidates[index].id }
    }

    invariant every index in past_the_end {
      index < candidates.size and any done in in_order[..at] {
        done.id == candidates[index].id and done.position >= list_end
      }
    }

    if shown_at.get(pin.id) is some(position) {
      if position != pin.position { seating.miss(pin, :shown_at(position)) }
    } else if indexes.get(pin.id) is some(index) {
      if pin.position < shown.size {
        seating.miss(pin, :position_passed)
      } else if pin.position >= list_end {
        seating.miss(pin, :too_few_results)
        past_the_end.push(index)
      } else {
        seating.reserve(pin.position, index)
      }
    } else {
      seating.miss(pin, :not_a_candidate)
    }
  }

  // These take the last free positions. That's as near as they can get, and holds them back in case
  // a later call brings enough candidates.
  var position = list_end - 1
  for index in reverse past_the_end {
    invariant every pin in pins { seating.keeps(pin, candidates, waiting, shown.size) }

    while seating.holders.has(position) { position -= 1 }
    seating.reserve(position, index)
  }

  seating
}

fn Seating.reserve(edit self, position: Size, index: Size) {
  @holders[position] = index
  @seats[index] = position
}

fn Seating.miss(edit self, pin: Pin, cause: PinMiss) { @missed.push(MissedPin { pin, cause }) }
