// Lemmas about the seats of pinned candidates.

part of varied

// If as many positions are reserved as there are candidates waiting, each of those has one.
proof fn full_seating_seats_all(seating: Seating, start: Int, waiting: [Size]) {
  require every _, index in seating.holders { waiting.has(index) }

  claim if every position in start..start + waiting.size { seating.holders.has(position) } {
    every index in waiting {
      index < seating.seats.size and seating.seats[index] is not none
    }
  } by {
    pigeonhole(
      range_list(start, start + waiting.size),
      position => seating.holders.get(position) else 0,
      waiting,
    )
  }
}

// Just the pins that can be kept have their seats, and those past the end are listed in order.
spec fn Seating.is_sorted_out<Item: Owned>(
  self,
  pins: [Pin],
  candidates: [Candidate<Item>],
  start: Size,
  waiting: [Size],
) -> Bool {
  wanted = candidates.map(candidate => pinned_position(pins, candidate.id))
  list_end = start + waiting.size
  @seats.size == candidates.size
    and (every position, index in @holders {
      waiting.has(index) and start <= position < list_end and position == wanted[index]
    })
    and (every index in @past_the_end { waiting.has(index) and wanted[index] >= list_end })
    and (every a in 0..@past_the_end.size {
      every b in 0..a { wanted[@past_the_end[b]] < wanted[@past_the_end[a]] }
    })
    and every index in waiting {
      index < wanted.size
        and (wanted[index] < start or @seats[index] is not none or @past_the_end.has(index))
    }
}

// `past_the_end` has just what its name says, in order, and misses no one that has a seat.
spec fn Seating.lists_late<Item: Owned>(
  self,
  candidates: [Candidate<Item>],
  pins: [Pin],
  list_end: Int,
) -> Bool {
  opaque

  (every index in @past_the_end {
    index < candidates.size and pinned_position(pins, candidates[index].id) >= list_end
  })
    and (every a in 0..@past_the_end.size {
      every b in 0..a {
        pinned_position(pins, candidates[@past_the_end[b]].id)
          < pinned_position(pins, candidates[@past_the_end[a]].id)
      }
    })
    and every _, index in @holders {
      index < candidates.size
        and (pinned_position(pins, candidates[index].id) < list_end or @past_the_end.has(index))
    }
}

// The draft has the seats that the claims speak of, for what follows these entries.
spec fn Draft.is_seated_after(self, shown: [Candidate<Item>]) -> Bool {
  are_seats(@seating.holders, @candidates, @pins, shown, @list_end)
    and @seating.lists_late(@candidates, @pins, @list_end)
}

spec fn Draft.is_seated(self) -> Bool { @is_seated_after(@shown) }

proof fn seats_are_for_the_held<Item: Owned>(draft: Draft<Item>) {
  require draft.is_seated()
  claim every index, candidate in draft.candidates {
    draft.is_free(index) != is_held(candidate.id, draft.pins, draft.shown)
  }
}

// An entry that's in its seat, or has none, moves no other seat.
proof fn seats_outlast_pick<Item: Owned>(draft: Draft<Item>, seating: Seating, index: Size) {
  require draft.waiting.has(index), draft.can_take(index)
  require seating.past_the_end == draft.seating.past_the_end,
    every at: Size {
      seating.holders.get(at)
        == if at == draft.shown.size { none } else { draft.seating.holders.get(at) }
    }

  spec shown = draft.shown + [draft.candidates[index]]
  claim if draft.is_seated() or draft.is_seated_after(shown) {
    are_seats(seating.holders, draft.candidates, draft.pins, shown, draft.list_end)
      and seating.lists_late(draft.candidates, draft.pins, draft.list_end)
  }
}

// Entries that are due keep each pin whose position the list has.
proof fn due_entries_keep_pins<Item: Owned>(setting: Setting<Item>, shown: [Candidate<Item>]) {
  require are_consistent(setting.pins), setting.start <= shown.size, setting.are_due(shown)
  claim every pin in setting.pins {
    if is_unseen(pin.id, setting.candidates, shown[..setting.start])
        and setting.start <= pin.position < setting.list_end {
      if pin.position < shown.size {
        shown[pin.position].id == pin.id
      } else {
        not has_id(shown, pin.id)
      }
    }
  } by {
    prove pinned_position(setting.pins, pin.id) == pin.position
    prove every at in 0..min(pin.position, shown.size) { shown[at].id != pin.id } by {
      if at >= setting.start { prove setting.is_due(shown[at], shown[..at]) }
    }
  }
}
