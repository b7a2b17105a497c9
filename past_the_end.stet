// Seats the items that are pinned past the end of the list, and brings one forward when that saves
// a cap.

part of varied

// Gives the last free positions to the items that are pinned past the end. That's as near as they
// can get, and holds them back in case a later call brings enough candidates.
fn Seating.seat_past_the_end<Item: Owned>(
  edit self,
  pins: [Pin],
  candidates: [Candidate<Item>],
  shown: [Candidate<Item>],
  waiting: [Size],
) {
  proved require are_unseen(waiting, candidates, shown)
  proved require @is_sorted_out(pins, candidates, shown.size, waiting)

  claim @seats.size == candidates.size
  claim are_seats(@holders, candidates, pins, shown, shown.size + waiting.size)
  claim @lists_late(candidates, pins, shown.size + waiting.size)
  claim every index, candidate in candidates {
    (@seats[index] is not none) == is_held(candidate.id, pins, shown)
  }

  spec wanted = candidates.map(candidate => pinned_position(pins, candidate.id))
  list_end = shown.size + waiting.size
  var position = list_end - 1
  for left in reverse 0..@past_the_end.size {
    invariant @seats.size == candidates.size and shown.size - 1 <= position < list_end
    invariant every later in position + 1..list_end { @holders.has(later) }
    invariant every at in 0..left { @seats[@past_the_end[at]] is none }
    invariant every at in left..@past_the_end.size { @seats[@past_the_end[at]] is not none }
    invariant every seat, holder in @holders {
      waiting.has(holder)
        and shown.size <= seat < list_end
        and wanted[holder] >= shown.size
        and is_seat(seat, wanted[holder], @holders, wanted, list_end)
    }

    invariant every _, holder in @holders {
      left == 0 or not list_end <= wanted[holder] <= wanted[@past_the_end[left - 1]]
    }

    invariant every other in waiting {
      if shown.size <= wanted[other] < list_end { @seats[other] is not none }
    }

    position = @last_free(position, shown.size, waiting)
    @reserve(position, @past_the_end[left])
  }
}

// The last position that isn't reserved, given that all those after `from` are.
fn Seating.last_free(self, from: Int, start: Size, waiting: [Size]) -> Size {
  proved require start - 1 <= from < start + waiting.size
  proved require every later in from + 1..start + waiting.size { @holders.has(later) }
  proved require every _, index in @holders { waiting.has(index) }
  proved require any index in waiting { index < @seats.size and @seats[index] is none }

  claim start <= result <= from and not @holders.has(result)
  claim every later in result + 1..start + waiting.size { @holders.has(later) }

  proof full_seating_seats_all(self, start, waiting)
  var position = from
  while @holders.has(position) { position -= 1 }

  position
}

// If the candidate that would get the next position breaks a cap there, returns the lowest pin past
// the end that wouldn't. A pin that can be kept never gives up its position.
fn Draft.cap_saver(self, usual: Size) -> Size? {
  proved require @waiting.has(usual)

  claim @replaces(result else usual, usual)

  late = @seating.past_the_end
  if late.is_empty() or not @strain(usual).breaks_a_cap { return none }
  if @seating.seats[usual] is not none and not late.has(usual) { return none }

  for held in late {
    if @seating.seats[held] is not none and not @strain(held).breaks_a_cap { return held }
  }

  none
}

// Frees a candidate that's pinned past the end to take the next position.
fn Draft.unseat(edit self, index: Size) {
  proved require @is_seated(), @can_save(index), not @is_reserved_for_good()

  claim never panics
  claim @is_free(index) and not @seating.holders.has(@shown.size)
  claim every other: Size {
    other == index or @is_free(other) == (old self).is_free(other)
  }

  claim @is_seated_after(@shown + [@candidates[index]])
  claim @pricing.tally.extends(old @pricing.tally)
  claim @tally.extends(old @tally) and identical(@setting(), (old self).setting())

  proof late_seats_are_in_order(self)
  @seating.withdraw(index)
  proof withdrawal_keeps_seats(old self, @seating, index)
  @tally.move_seats(@seating.holders, @candidates, @shown)
  @pricing.tally.move_seats(@seating.holders, @candidates, @shown)
}

// Takes away the seat of a candidate that's pinned past the end. Each with a lower pin moves back
// one seat, so that they still come as late as they can.
fn Seating.withdraw(edit self, early: Size) {
  proved require @past_the_end.has(early), @seats[early] is not none, @are_in_order()

  claim @has_withdrawn(old self, early)

  var vacant = @release(early)
  for rank in reverse 0..@past_the_end.size {
    invariant @is_withdrawing(old self, early, vacant, rank)

    index = @past_the_end[rank]
    if @seats[index] is some(seat) and seat < vacant {
      _ = @release(index)
      @reserve(vacant, index)
      vacant = seat
    }
  }
}
