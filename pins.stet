// Works out where each pinned candidate goes, ahead of the other positions.

part of varied

// The seats of the candidates that are still held.
type Seating {
  // The index of the candidate that each reserved position is for.
  holders: Map<Size, Size> = Map(),
  // For each index, the position that's reserved for it.
  seats: List<Size?>,
  // The indexes of the candidates whose pins are past the end of the list, lowest pin first. Those
  // that have since been shown have no seat.
  past_the_end: List<Size> = [],
  missed: List<MissedPin> = [],
}
  claim every index in @past_the_end { index < @seats.size }
  claim every position, index in @holders { index < @seats.size and @seats[index] == position }
  claim every index, seat in @seats {
    if seat is some(position) { @holders.get(position) == index }
  }

// Two pins for one position or one item can't both be kept, and nothing says which should win.
fn check_pins(pins: [Pin]) fails Problem {
  claim succeeds == are_consistent(pins)
  claim never fails Problem.likeness_not_finite(_, _)

  var positions = Set<Size>(), ids = Set<Str>()
  for at, pin in pins {
    invariant are_consistent(pins[..at])
    invariant every position: Size {
      positions.has(position) == any earlier in pins[..at] { earlier.position == position }
    }

    invariant every id: Str {
      ids.has(id) == any earlier in pins[..at] { earlier.id == id }
    }

    if not positions.add(pin.position) { fail Problem.position_pinned_twice(pin.position) }
    if not ids.add(pin.id) { fail Problem.id_pinned_twice(pin.id) }
  }
}

// Seats the pins of this page and of all later ones, so that the limits can leave room for them.
fn seat_pins<Item: Owned>(
  pins: [Pin],
  candidates: [Candidate<Item>],
  shown: [Candidate<Item>],
  waiting: [Size],
) -> Seating {
  proved require are_consistent(pins), has_distinct_ids(candidates), has_distinct_ids(shown)
  proved require are_unseen(waiting, candidates, shown),
    waiting.size == unseen_count(candidates, shown)

  claim result.seats.size == candidates.size
  claim are_missed(result.missed, pins, candidates, shown)
  claim are_seats(result.holders, candidates, pins, shown, shown.size + waiting.size)
  claim result.lists_late(candidates, pins, shown.size + waiting.size)
  claim every index, candidate in candidates {
    (result.seats[index] is not none) == is_held(candidate.id, pins, shown)
  }

  var seating = Seating { seats: List<Size?>.filled(candidates.size, none) }
  if pins.is_empty() { return seating }

  var shown_at = Map<Str, Size>(), indexes = Map<Str, Size>()
  for position, earlier in shown {
    invariant every done in 0..position { shown_at.has(shown[done].id) }
    invariant every id, at in shown_at { at < shown.size and shown[at].id == id }

    shown_at[earlier.id] = position
  }

  for slot, index in waiting {
    invariant every done in waiting[..slot] { indexes.get(candidates[done].id) == done }
    invariant every id, found in indexes { waiting.has(found) and candidates[found].id == id }

    indexes[candidates[index].id] = index
  }

  spec wanted = candidates.map(candidate => pinned_position(pins, candidate.id))
  list_end = shown.size + waiting.size
  var past_the_end = List<Size>()
  in_order = pins.sorted_by(pin => pin.position)
  prove are_consistent(in_order)
  prove every pin in in_order { pinned_position(pins, pin.id) == pin.position }
  prove every a in 0..in_order.size {
    every b in 0..a { in_order[b].position < in_order[a].position }
  }

  for at, pin in in_order {
    invariant seating.seats.size == candidates.size
    invariant every position, index in seating.holders {
      waiting.has(index)
        and shown.size <= position < list_end
        and position == wanted[index]
        and (at == in_order.size or position < in_order[at].position)
    }

    invariant every index in past_the_end {
      waiting.has(index)
        and wanted[index] >= list_end
        and (at == in_order.size or wanted[index] < in_order[at].position)
    }

    invariant every a in 0..past_the_end.size {
      every b in 0..a { wanted[past_the_end[b]] < wanted[past_the_end[a]] }
    }

    invariant every done in 0..at {
      every index in waiting {
        if candidates[index].id == in_order[done].id and in_order[done].position >= shown.size {
          seating.seats[index] is not none or past_the_end.has(index)
        }
      }
    }

    invariant every miss in seating.missed {
      pins.has(miss.pin) and miss.is_true(candidates, shown)
    }

    invariant every done in in_order[..at] {
      can_be_kept(done, candidates, shown) or any miss in seating.missed { miss.pin == done }
    }

    if shown_at.get(pin.id) is some(position) {
      if position != pin.position { seating.miss(pin, :shown_at(position)) }
    } else if indexes.get(pin.id) is some(index) {
      if pin.position < shown.size {
        seating.miss(pin, :position_passed)
      } else if pin.position >= list_end {
        seating.miss(pin, :too_few_results)
        past_the_end.push(index)
      } else {
        seating.reserve(pin.position, index)
      }
    } else {
      seating.miss(pin, :not_a_candidate)
    }
  }

  prove every index in waiting {
    if wanted[index] >= shown.size { seating.seats[index] is not none or past_the_end.has(index) }
  }

  // These take the last free positions. That's as near as they can get, and holds them back in case
  // a later call brings enough candidates.
  var position = list_end - 1
  for left, index in reverse past_the_end {
    invariant seating.seats.size == candidates.size and shown.size - 1 <= position < list_end
    invariant every later in position + 1..list_end { seating.holders.has(later) }
    invariant every at in 0..left { seating.seats[past_the_end[at]] is none }
    invariant every at in left..past_the_end.size { seating.seats[past_the_end[at]] is not none }
    invariant every seat, holder in seating.holders {
      waiting.has(holder)
        and shown.size <= seat < list_end
        and wanted[holder] >= shown.size
        and is_seat(seat, wanted[holder], seating.holders, wanted, list_end)
    }

    invariant every _, holder in seating.holders {
      left == 0 or not list_end <= wanted[holder] <= wanted[past_the_end[left - 1]]
    }

    invariant every other in waiting {
      if shown.size <= wanted[other] < list_end { seating.seats[other] is not none }
    }

    position = seating.last_free(position, shown.size, waiting)
    seating.reserve(position, index)
  }

  seating.past_the_end = past_the_end
  seating
}

// The last position that isn't reserved, given that all those after `from` are.
fn Seating.last_free(self, from: Int, start: Size, waiting: [Size]) -> Size {
  proved require start - 1 <= from < start + waiting.size
  proved require every later in from + 1..start + waiting.size { @holders.has(later) }
  proved require every _, index in @holders { waiting.has(index) }
  proved require any index in waiting { index < @seats.size and @seats[index] is none }

  claim start <= result <= from and not @holders.has(result)
  claim every later in result + 1..start + waiting.size { @holders.has(later) }

  proof full_seating_seats_all(self, start, waiting)
  var position = from
  while @holders.has(position) { position -= 1 }

  position
}

fn Seating.reserve(edit self, position: Size, index: Size) {
  proved require not @holders.has(position), index < @seats.size, @seats[index] is none

  @holders[position] = index
  @seats[index] = position
}

// Frees a candidate's seat, and returns it.
fn Seating.release(edit self, index: Size) -> Size {
  proved require index < @seats.size, @seats[index] is not none

  claim (old @seats)[index] == result and @seats == (old @seats).with_item_at(index, none)
  claim every at: Size {
    @holders.get(at) == if at == result { none } else { (old @holders).get(at) }
  }

  position = @seats[index].take() else panic("only a held candidate is released")
  _ = @holders.swap_remove(position)
  position
}

fn Seating.miss(edit self, pin: Pin, cause: PinMiss) { @missed.push(MissedPin { pin, cause }) }
