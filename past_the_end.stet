// Brings forward an item that's pinned past the end of the list, when that saves a cap.

part of varied

// If the candidate that would get the next position breaks a cap there, returns the lowest pin past
// the end that wouldn't. A pin that can be kept never gives up its position.
fn Draft.cap_saver(self, usual: Size) -> Size? {
  proved require @waiting.has(usual)

  claim @replaces(result else usual, usual)

  late = @seating.past_the_end
  if late.is_empty() or not @breaks_a_cap(usual) { return none }
  if @seating.seats[usual] is not none and not late.has(usual) { return none }

  for held in late {
    if @seating.seats[held] is not none and not @breaks_a_cap(held) { return held }
  }

  none
}

fn Draft.breaks_a_cap(self, index: Size) -> Bool {
  proved require index < @candidates.size

  claim never panics
  claim result == @breaks(index)

  @strain(index).breaks_a_cap
}

// Frees a candidate that's pinned past the end to take the next position.
fn Draft.unseat(edit self, index: Size) {
  proved require @is_seated(), @can_save(index), not @is_reserved_for_good()

  claim never panics
  claim @is_free(index) and not @seating.holders.has(@shown.size)
  claim every other: Size {
    other == index or @is_free(other) == (old self).is_free(other)
  }

  claim @is_seated_after(@shown + [@candidates[index]])
  claim @pricing.tally.extends(old @pricing.tally)
  claim @tally.extends(old @tally) and identical(@setting(), (old self).setting())

  proof late_seats_are_in_order(self)
  @seating.withdraw(index)
  proof withdrawal_keeps_seats(old self, @seating, index)
  @tally.move_seats(@seating.holders, @candidates, @shown)
  @pricing.tally.move_seats(@seating.holders, @candidates, @shown)
}

// Takes away the seat of a candidate that's pinned past the end. Each with a lower pin moves back
// one seat, so that they still come as late as they can.
fn Seating.withdraw(edit self, early: Size) {
  proved require @past_the_end.has(early), @seats[early] is not none, @are_in_order()

  claim @has_withdrawn(old self, early)

  var vacant = @release(early)
  for rank in reverse 0..@past_the_end.size {
    invariant @is_withdrawing(old self, early, vacant, rank)

    index = @past_the_end[rank]
    if @seats[index] is some(seat) and seat < vacant {
      _ = @release(index)
      @reserve(vacant, index)
      vacant = seat
    }
  }
}
