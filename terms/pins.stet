// What the claims mean by a seat, and by a missed pin.

part of varied

// The position that an id is pinned at, or -1 if it has no pin.
pub spec fn pinned_position(pins: [Pin], id: Str) -> Int {
  opaque

  claim if result == -1 {
    every pin in pins { pin.id != id }
  } else {
    any pin in pins { pin.id == id and pin.position == result }
  }

  at = pins.find_where(pin => pin.id == id) else return -1
  pins[at].position
}

// The id isn't on the earlier pages, and is pinned at a position that they didn't fill.
pub spec fn is_held<Item: Owned>(id: Str, pins: [Pin], earlier: [Candidate<Item>]) -> Bool {
  not has_id(earlier, id) and pinned_position(pins, id) >= earlier.size
}

// `seats` maps positions to indexes of candidates, and says where each held candidate goes.
pub spec fn are_seats<Item: Owned>(
  seats: Map<Size, Size>,
  candidates: [Candidate<Item>],
  pins: [Pin],
  earlier: [Candidate<Item>],
) -> Bool {
  opaque

  list_end = earlier.size + unseen_count(candidates, earlier)
  wanted = candidates.map(candidate => pinned_position(pins, candidate.id))
  (every position, index in seats {
    earlier.size <= position < list_end
      and index < candidates.size
      and is_held(candidates[index].id, pins, earlier)
      and is_seat(position, wanted[index], seats, wanted, list_end)
  })
    and (every position, index in seats {
      every other_position, other in seats { other != index or other_position == position }
    })
    and every index, candidate in candidates {
      if is_held(candidate.id, pins, earlier) {
        any _, holder in seats { holder == index }
      }
    }
}

// A seat is the pin's own position, unless the list ends before that. Then every position
// after the seat went to a pin that can be kept, or to one that's even further past the end.
pub spec fn is_seat(
  position: Int,
  own: Int,
  seats: Map<Size, Size>,
  wanted: [Int],
  list_end: Int,
) -> Bool {
  if own < list_end { return position == own }
  every later in position + 1..list_end {
    seats.get(later) is some(other) and other < wanted.size and not list_end <= wanted[other] <= own
  }
}

// Each candidate that has a seat is there, or is yet to be shown if the list hasn't got that far.
pub spec fn are_kept<Item: Owned>(
  seats: Map<Size, Size>,
  candidates: [Candidate<Item>],
  shown: [Candidate<Item>],
) -> Bool {
  every position, index in seats {
    index < candidates.size
      and if position < shown.size {
        shown[position].id == candidates[index].id
      } else {
        not has_id(shown, candidates[index].id)
      }
  }
}

// The pin was kept on an earlier page, or its candidate is to come and the list has its position.
pub spec fn can_be_kept<Item: Owned>(
  pin: Pin,
  candidates: [Candidate<Item>],
  earlier: [Candidate<Item>],
) -> Bool {
  if pin.position < earlier.size { return earlier[pin.position].id == pin.id }
  is_unseen(pin.id, candidates, earlier)
    and pin.position < earlier.size + unseen_count(candidates, earlier)
}

// The pin can't be kept, and that's for the cause given.
pub spec fn MissedPin.is_true<Item: Owned>(
  self,
  candidates: [Candidate<Item>],
  earlier: [Candidate<Item>],
) -> Bool {
  opaque

  not can_be_kept(@pin, candidates, earlier) and match @cause {
    :not_a_candidate => not has_id(candidates, @pin.id) and not has_id(earlier, @pin.id)
    :shown_at(position) => position < earlier.size and earlier[position].id == @pin.id
    :position_passed => is_unseen(@pin.id, candidates, earlier) and @pin.position < earlier.size
    :too_few_results => is_unseen(@pin.id, candidates, earlier) and @pin.position >= earlier.size
  }
}

// These are just the pins that can't be kept.
pub spec fn are_missed<Item: Owned>(
  missed: [MissedPin],
  pins: [Pin],
  candidates: [Candidate<Item>],
  earlier: [Candidate<Item>],
) -> Bool {
  opaque

  (every miss in missed { pins.has(miss.pin) and miss.is_true(candidates, earlier) })
    and every pin in pins {
      can_be_kept(pin, candidates, earlier) or any miss in missed { miss.pin == pin }
    }
}
