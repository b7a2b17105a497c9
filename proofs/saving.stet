// Shows that an item comes forward just when that saves a cap, and that the rest keep their order.

part of varied

// The candidate is held for a pin past the end, and would break no cap at the next position.
spec fn Draft.can_save(self, index: Size) -> Bool {
  @seating.past_the_end.has(index)
    and @seating.seats[index] is not none
    and not @would_break_a_cap(index)
}

// The next position is held by a pin that can be kept.
spec fn Draft.is_reserved_for_good(self) -> Bool {
  @seating.holders.get(@shown.size) is some(holder) and not @seating.past_the_end.has(holder)
}

// The chosen candidate is the first that can save a cap which the usual one breaks, or else is the
// usual one.
spec fn Draft.replaces(self, chosen: Size, usual: Size) -> Bool {
  late = @seating.past_the_end
  @waiting.has(chosen)
    and @waiting.has(usual)
    and if @would_break_a_cap(usual)
        and (@is_free(usual) or late.has(usual))
        and any index in late { @can_save(index) } {
          any rank, index in late {
            index == chosen
              and @can_save(index)
              and every lower in 0..rank { not @can_save(late[lower]) }
          }
        } else {
          chosen == usual
        }
}

// The candidate can save a cap that each free one would break.
spec fn Draft.saves_caps(self, chosen: Size) -> Bool {
  @waiting.has(chosen)
    and @can_save(chosen)
    and not @is_reserved_for_good()
    and every other in @waiting { not @is_free(other) or @would_break_a_cap(other) }
}

// Pins past the end take the last positions, so when their seats come, nothing free is left.
proof fn late_seat_leaves_none_free<Item: Owned>(draft: Draft<Item>) {
  require draft.is_seated()
  claim if draft.seating.holders.has(draft.shown.size) and not draft.is_reserved_for_good() {
    every index in draft.waiting { not draft.is_free(index) }
  } by {
    full_seating_seats_all(draft.seating, draft.shown.size, draft.waiting)
  }
}

proof fn choice_may_go<Item: Owned>(draft: Draft<Item>, usual: Size, chosen: Size) {
  require draft.is_seated(), draft.is_usual(usual), draft.replaces(chosen, usual)
  claim chosen == usual or draft.saves_caps(chosen)

  late_seat_leaves_none_free(draft)
}

// What the draft knows of each candidate is true of the entries and the pins.
proof fn savers_are_real<Item: Owned>(draft: Draft<Item>) {
  require draft.is_seated()
  claim every index, candidate in draft.candidates {
    draft.would_break_a_cap(index)
        == breaks_a_cap(candidate.groups, draft.tally.limits, draft.shown, draft.tally.start)
      and draft.can_save(index) == draft.setting().can_save_caps(candidate, draft.shown)
  } by {
    broken_cap_is_real(draft, index)
  }
}

proof fn choice_is_due<Item: Owned>(draft: Draft<Item>, usual: Size, chosen: Size) {
  require draft.is_seated(), draft.is_usual(usual), draft.replaces(chosen, usual)
  claim draft.setting().is_due(draft.candidates[chosen], draft.shown)

  savers_are_real(draft)
  seats_are_for_the_held(draft)
  setting = draft.setting()
  prove setting.needs_saving(draft.shown, draft.seating.holders)
    == (draft.would_break_a_cap(usual)
      and (draft.is_free(usual) or draft.seating.past_the_end.has(usual)))
  if chosen != usual {
    prove every at, other in draft.candidates {
      if draft.can_save(at) {
        pinned_position(draft.pins, draft.candidates[chosen].id)
          <= pinned_position(draft.pins, other.id)
      }
    }
  }
}

proof fn choice_is_unavoidable<Item: Owned>(draft: Draft<Item>, usual: Size, chosen: Size) {
  require draft.is_seated(), draft.is_usual(usual), draft.replaces(chosen, usual)
  claim draft.setting().is_unavoidable(draft.candidates[chosen], draft.shown)

  savers_are_real(draft)
  seats_are_for_the_held(draft)
  late_seat_leaves_none_free(draft)
  if draft.would_break_a_cap(chosen) and not draft.is_reserved_for_good() {
    prove every index in 0..draft.candidates.size { not draft.can_save(index) }
  }
}

// Of those that are pinned past the end, the lower pin has the earlier seat.
spec fn Seating.are_in_order(self) -> Bool {
  every a in 0..@past_the_end.size {
    every b in 0..a {
      if @seats[@past_the_end[b]] is some(lower) and @seats[@past_the_end[a]] is some(higher) {
        lower < higher
      }
    }
  }
}

// What `is_seat` says of one later position.
proof fn lower_pin_sits_first(
  position: Size,
  own: Int,
  seats: Map<Size, Size>,
  wanted: [Int],
  list_end: Int,
  later: Int,
) {
  require is_seat(position, own, seats, wanted, list_end), own >= list_end
  claim if position < later < list_end {
    seats.get(later) is some(other) and other < wanted.size and not list_end <= wanted[other] <= own
  }
}

proof fn late_seats_are_in_order<Item: Owned>(draft: Draft<Item>) {
  require draft.is_seated()
  claim draft.seating.are_in_order()

  wanted = draft.candidates.map(candidate => pinned_position(draft.pins, candidate.id))
  seats = draft.seating.holders
  prove every position, index in seats {
    every later, other in seats {
      later <= position or not draft.list_end <= wanted[other] <= wanted[index]
    }
  } by {
    if wanted[index] >= draft.list_end {
      lower_pin_sits_first(position, wanted[index], seats, wanted, draft.list_end, later)
    }
  }
}

// This is the earlier seating without one candidate and one position, and only those that are
// pinned past the end have moved.
spec fn Seating.has_vacated(self, earlier: Seating, early: Size, vacant: Size) -> Bool {
  @past_the_end == earlier.past_the_end
    and @seats.size == earlier.seats.size
    and @are_in_order()
    and (every index, seat in @seats {
      (seat is none) == (index == early or earlier.seats[index] is none)
        and (@past_the_end.has(index) or seat == earlier.seats[index])
    })
    and (earlier.holders.get(vacant) is some(holder) and @past_the_end.has(holder))
    and every at: Size {
      @holders.has(at) == (at != vacant and earlier.holders.has(at))
    }
}

// Those from this rank on are behind the vacant seat, and the others are where they were.
spec fn Seating.is_withdrawing(
  self,
  earlier: Seating,
  early: Size,
  vacant: Size,
  from: Int,
) -> Bool {
  @has_vacated(earlier, early, vacant) and every rank, index in @past_the_end {
    if @seats[index] is some(seat) {
      if rank >= from { seat > vacant } else { earlier.seats[index] == seat }
    }
  }
}

spec fn Seating.has_withdrawn(self, earlier: Seating, early: Size) -> Bool {
  any vacant: Size { @is_withdrawing(earlier, early, vacant, 0) }
}

proof fn withdrawal_keeps_seats<Item: Owned>(draft: Draft<Item>, seating: Seating, early: Size) {
  require draft.is_seated(), draft.can_save(early), not draft.is_reserved_for_good()
  require seating.has_withdrawn(draft.seating, early)

  spec shown = draft.shown + [draft.candidates[early]]
  claim not seating.holders.has(draft.shown.size)
  claim seating.lists_late(draft.candidates, draft.pins, draft.list_end)
  claim are_seats(seating.holders, draft.candidates, draft.pins, shown, draft.list_end)

  wanted = draft.candidates.map(candidate => pinned_position(draft.pins, candidate.id))
  late = seating.past_the_end
  prove every position, index in seating.holders {
    index < wanted.size
      and index != early
      and draft.seating.seats[index] is not none
      and draft.shown.size < position < draft.list_end
      and (wanted[index] >= draft.list_end) == late.has(index)
  }

  prove every position, index in seating.holders {
    is_seat(position, wanted[index], seating.holders, wanted, draft.list_end)
  } by {
    if late.find(index) is some(rank) {
      prove draft.seating.holders.get(position) is some(former) and late.has(former)
      prove every later in position + 1..draft.list_end { draft.seating.holders.has(later) }
      prove every later in position + 1..draft.list_end { seating.holders.has(later) }
      prove every later, other in seating.holders {
        later <= position or not draft.list_end <= wanted[other] <= wanted[index]
      } by {
        if late.find(other) is some(other_rank) { prove later <= position or other_rank > rank }
      }
    } else {
      prove draft.seating.holders.get(position) == index
    }
  }
}
