// Lemmas about the seats of pinned candidates.

part of varied

// If as many positions are reserved as there are candidates waiting, each of those has one.
proof fn full_seating_seats_all(seating: Seating, start: Int, waiting: [Size]) {
  require every _, index in seating.holders { waiting.has(index) }

  claim if every position in start..start + waiting.size { seating.holders.has(position) } {
    every index in waiting {
      index < seating.seats.size and seating.seats[index] is not none
    }
  } by {
    pigeonhole(
      range_list(start, start + waiting.size),
      position => seating.holders.get(position) else 0,
      waiting,
    )
  }
}

// Keeping the seats keeps each pin whose position the list has.
proof fn seats_keep_pins<Item: Owned>(
  seats: Map<Size, Size>,
  candidates: [Candidate<Item>],
  pins: [Pin],
  earlier: [Candidate<Item>],
  shown: [Candidate<Item>],
) {
  require are_consistent(pins),
    are_seats(seats, candidates, pins, earlier),
    are_kept(seats, candidates, shown)
  claim every pin in pins {
    if is_unseen(pin.id, candidates, earlier)
        and earlier.size <= pin.position < earlier.size + unseen_count(candidates, earlier) {
      if pin.position < shown.size {
        shown[pin.position].id == pin.id
      } else {
        not has_id(shown, pin.id)
      }
    }
  }
}
