// Works out where each pinned candidate goes, ahead of the other positions.

part of varied

// The seats of the candidates that are still held.
type Seating {
  // The index of the candidate that each reserved position is for.
  holders: Map<Size, Size> = Map(),
  // For each index, the position that's reserved for it.
  seats: List<Size?>,
  // The indexes of the candidates whose pins are past the end of the list, lowest pin first. Those
  // that have since been shown have no seat.
  past_the_end: List<Size> = [],
  missed: List<MissedPin> = [],
}
  claim every index in @past_the_end { index < @seats.size }
  claim every position, index in @holders { index < @seats.size and @seats[index] == position }
  claim every index, seat in @seats {
    if seat is some(position) { @holders.get(position) == index }
  }

// Two pins for one position or one item can't both be kept, and nothing says which should win.
fn check_pins(pins: [Pin]) fails Problem {
  claim succeeds == are_consistent(pins)
  claim never fails Problem.likeness_not_finite(_, _)

  var positions = Set<Size>(), ids = Set<Str>()
  for at, pin in pins {
    invariant are_consistent(pins[..at])
    invariant every position: Size {
      positions.has(position) == any earlier in pins[..at] { earlier.position == position }
    }

    invariant every id: Str {
      ids.has(id) == any earlier in pins[..at] { earlier.id == id }
    }

    if not positions.add(pin.position) { fail Problem.position_pinned_twice(pin.position) }
    if not ids.add(pin.id) { fail Problem.id_pinned_twice(pin.id) }
  }
}

// Seats the pins of this page and of all later ones, so that the limits can leave room for them.
fn seat_pins<Item: Owned>(
  pins: [Pin],
  candidates: [Candidate<Item>],
  shown: [Candidate<Item>],
  waiting: [Size],
) -> Seating {
  proved require are_consistent(pins), has_distinct_ids(candidates), has_distinct_ids(shown)
  proved require are_unseen(waiting, candidates, shown),
    waiting.size == unseen_count(candidates, shown)

  claim result.seats.size == candidates.size
  claim are_missed(result.missed, pins, candidates, shown)
  claim are_seats(result.holders, candidates, pins, shown, shown.size + waiting.size)
  claim result.lists_late(candidates, pins, shown.size + waiting.size)
  claim every index, candidate in candidates {
    (result.seats[index] is not none) == is_held(candidate.id, pins, shown)
  }

  var seating = sort_out_pins(pins, candidates, shown, waiting)
  seating.seat_past_the_end(pins, candidates, shown, waiting)
  seating
}

// Decides what becomes of each pin. One that can be kept gets its seat, and any other is missed.
// Those that are past the end are also listed, but have no seats yet.
fn sort_out_pins<Item: Owned>(
  pins: [Pin],
  candidates: [Candidate<Item>],
  shown: [Candidate<Item>],
  waiting: [Size],
) -> Seating {
  proved require are_consistent(pins), has_distinct_ids(candidates), has_distinct_ids(shown)
  proved require are_unseen(waiting, candidates, shown),
    waiting.size == unseen_count(candidates, shown)

  claim are_missed(result.missed, pins, candidates, shown)
  claim result.is_sorted_out(pins, candidates, shown.size, waiting)

  var seating = Seating { seats: List<Size?>.filled(candidates.size, none) }
  if pins.is_empty() { return seating }

  shown_at = positions_by_id(shown)
  indexes = indexes_by_id(candidates, waiting)
  spec wanted = candidates.map(candidate => pinned_position(pins, candidate.id))
  list_end = shown.size + waiting.size
  in_order = pins.sorted_by(pin => pin.position)
  prove every pin in in_order { pinned_position(pins, pin.id) == pin.position }
  prove every a in 0..in_order.size {
    every b in 0..a { in_order[b].position < in_order[a].position }
  }

  for at, pin in in_order {
    invariant every position, index in seating.holders {
      waiting.has(index)
        and shown.size <= position < list_end
        and position == wanted[index]
        and (at == in_order.size or position < in_order[at].position)
    }

    invariant every index in seating.past_the_end {
      waiting.has(index)
        and wanted[index] >= list_end
        and (at == in_order.size or wanted[index] < in_order[at].position)
    }

    invariant every a in 0..seating.past_the_end.size {
      every b in 0..a {
        wanted[seating.past_the_end[b]] < wanted[seating.past_the_end[a]]
      }
    }

    invariant every done in 0..at {
      every index in waiting {
        if candidates[index].id == in_order[done].id and in_order[done].position >= shown.size {
          seating.seats[index] is not none or seating.past_the_end.has(index)
        }
      }
    }

    invariant every miss in seating.missed {
      pins.has(miss.pin) and miss.is_true(candidates, shown)
    }

    invariant every done in in_order[..at] {
      can_be_kept(done, candidates, shown) or any miss in seating.missed { miss.pin == done }
    }

    if shown_at.get(pin.id) is some(position) {
      if position != pin.position { seating.miss(pin, :shown_at(position)) }
    } else if indexes.get(pin.id) is some(index) {
      if pin.position < shown.size {
        seating.miss(pin, :position_passed)
      } else if pin.position >= list_end {
        seating.miss(pin, :too_few_results)
        seating.past_the_end.push(index)
      } else {
        seating.reserve(pin.position, index)
      }
    } else {
      seating.miss(pin, :not_a_candidate)
    }
  }

  seating
}

fn positions_by_id<Item: Owned>(shown: [Candidate<Item>]) -> Map<Str, Size> {
  claim every earlier in shown { result.has(earlier.id) }
  claim every id, at in result { at < shown.size and shown[at].id == id }

  var positions = Map<Str, Size>()
  for position, earlier in shown { positions[earlier.id] = position }

  positions
}

fn indexes_by_id<Item: Owned>(candidates: [Candidate<Item>], waiting: [Size]) -> Map<Str, Size> {
  proved require has_distinct_ids(candidates), every index in waiting { index < candidates.size }

  claim every index in waiting { result.get(candidates[index].id) == index }
  claim every id, index in result { waiting.has(index) and candidates[index].id == id }

  var indexes = Map<Str, Size>()
  for index in waiting { indexes[candidates[index].id] = index }

  indexes
}

fn Seating.reserve(edit self, position: Size, index: Size) {
  proved require not @holders.has(position), index < @seats.size, @seats[index] is none

  @holders[position] = index
  @seats[index] = position
}

// Frees a candidate's seat, and returns it.
fn Seating.release(edit self, index: Size) -> Size {
  proved require index < @seats.size, @seats[index] is not none

  claim (old @seats)[index] == result and @seats == (old @seats).with_item_at(index, none)
  claim every at: Size {
    @holders.get(at) == if at == result { none } else { (old @holders).get(at) }
  }

  position = @seats[index].take() else panic("only a held candidate is released")
  _ = @holders.swap_remove(position)
  position
}

fn Seating.miss(edit self, pin: Pin, cause: PinMiss) { @missed.push(MissedPin { pin, cause }) }
