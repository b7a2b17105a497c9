// What the claims mean by a seat, by coming forward, and by a missed pin.

part of varied

// The position that an id is pinned at, or -1 if it has no pin.
pub spec fn pinned_position(pins: [Pin], id: Str) -> Int {
  opaque

  claim if result == -1 {
    every pin in pins { pin.id != id }
  } else {
    any pin in pins { pin.id == id and pin.position == result }
  }

  at = pins.find_where(pin => pin.id == id) else return -1
  pins[at].position
}

// The id isn't among the earlier entries, and is pinned at a position that they didn't fill.
pub spec fn is_held<Item: Owned>(id: Str, pins: [Pin], earlier: [Candidate<Item>]) -> Bool {
  not has_id(earlier, id) and pinned_position(pins, id) >= earlier.size
}

// `seats` maps positions to indexes of candidates. It says where each candidate that's held after
// the earlier entries will go, unless one of them comes forward.
pub spec fn are_seats<Item: Owned>(
  seats: Map<Size, Size>,
  candidates: [Candidate<Item>],
  pins: [Pin],
  earlier: [Candidate<Item>],
  list_end: Int,
) -> Bool {
  opaque

  wanted = candidates.map(candidate => pinned_position(pins, candidate.id))
  (every position, index in seats {
    earlier.size <= position < list_end
      and index < candidates.size
      and is_held(candidates[index].id, pins, earlier)
      and is_seat(position, wanted[index], seats, wanted, list_end)
  })
    and (every position, index in seats {
      every other_position, other in seats { other != index or other_position == position }
    })
    and every index, candidate in candidates {
      if is_held(candidate.id, pins, earlier) {
        any _, holder in seats { holder == index }
      }
    }
}

// A seat is the pin's own position, unless the list ends before that. Then every position
// after the seat went to a pin that can be kept, or to one that's even further past the end.
pub spec fn is_seat(
  position: Int,
  own: Int,
  seats: Map<Size, Size>,
  wanted: [Int],
  list_end: Int,
) -> Bool {
  if own < list_end { return position == own }
  every later in position + 1..list_end {
    seats.get(later) is some(other) and other < wanted.size and not list_end <= wanted[other] <= own
  }
}

pub spec fn Setting.has_seats(self, seats: Map<Size, Size>, before: [Candidate<Item>]) -> Bool {
  are_seats(seats, @candidates, @pins, before, @list_end)
}

// The candidate is yet to be shown, is pinned past the end, and would break no cap.
pub spec fn Setting.can_save_caps(
  self,
  candidate: Candidate<Item>,
  before: [Candidate<Item>],
) -> Bool {
  not has_id(before, candidate.id)
    and pinned_position(@pins, candidate.id) >= @list_end
    and not breaks_a_cap(candidate.groups, @limits, before, @start)
}

// The next position isn't held by a pin that can be kept, and what would go there breaks a cap.
pub spec fn Setting.needs_saving(self, before: [Candidate<Item>], seats: Map<Size, Size>) -> Bool {
  if seats.get(before.size) is some(holder) {
    holder < @candidates.size
      and pinned_position(@pins, @candidates[holder].id) >= @list_end
      and breaks_a_cap(@candidates[holder].groups, @limits, before, @start)
  } else {
    every index, other in @candidates {
      if @is_free(index, before) { breaks_a_cap(other.groups, @limits, before, @start) }
    }
  }
}

// If a cap needs saving, the entry has the lowest pin of those that can. Otherwise a seat goes to
// its holder, and any other position to a candidate that isn't held.
pub spec fn Setting.is_due(self, entry: Candidate<Item>, before: [Candidate<Item>]) -> Bool {
  opaque

  any seats: Map<Size, Size> {
    @has_seats(seats, before)
      and if @needs_saving(before, seats)
          and any other in @candidates { @can_save_caps(other, before) } {
            @can_save_caps(entry, before) and every other in @candidates {
              if @can_save_caps(other, before) {
                pinned_position(@pins, entry.id) <= pinned_position(@pins, other.id)
              }
            }
          } else if seats.get(before.size) is some(holder) {
            holder < @candidates.size and @candidates[holder].id == entry.id
          } else {
            not is_held(entry.id, @pins, before)
          }
  }
}

pub spec fn Setting.are_due(self, shown: [Candidate<Item>]) -> Bool {
  opaque

  every position in @start..shown.size { @is_due(shown[position], shown[..position]) }
}

// The pin was kept on an earlier page, or its candidate is to come and the list has its position.
pub spec fn can_be_kept<Item: Owned>(
  pin: Pin,
  candidates: [Candidate<Item>],
  earlier: [Candidate<Item>],
) -> Bool {
  if pin.position < earlier.size { return earlier[pin.position].id == pin.id }
  is_unseen(pin.id, candidates, earlier)
    and pin.position < earlier.size + unseen_count(candidates, earlier)
}

// The pin can't be kept, and that's for the cause given.
pub spec fn MissedPin.is_true<Item: Owned>(
  self,
  candidates: [Candidate<Item>],
  earlier: [Candidate<Item>],
) -> Bool {
  opaque

  not can_be_kept(@pin, candidates, earlier) and match @cause {
    :not_a_candidate => not has_id(candidates, @pin.id) and not has_id(earlier, @pin.id)
    :shown_at(position) => position < earlier.size and earlier[position].id == @pin.id
    :position_passed => is_unseen(@pin.id, candidates, earlier) and @pin.position < earlier.size
    :too_few_results => is_unseen(@pin.id, candidates, earlier) and @pin.position >= earlier.size
  }
}

// These are just the pins that can't be kept.
pub spec fn are_missed<Item: Owned>(
  missed: [MissedPin],
  pins: [Pin],
  candidates: [Candidate<Item>],
  earlier: [Candidate<Item>],
) -> Bool {
  opaque

  (every miss in missed { pins.has(miss.pin) and miss.is_true(candidates, earlier) })
    and every pin in pins {
      can_be_kept(pin, candidates, earlier) or any miss in missed { miss.pin == pin }
    }
}
