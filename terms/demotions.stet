// What the claims mean by being overtaken, and by a true reason.

part of varied

// The candidate was still to be shown when the position went to a less relevant one.
pub spec fn is_overtaken<Item: Owned>(
  candidates: [Candidate<Item>],
  index: Int,
  shown: [Candidate<Item>],
  position: Int,
) -> Bool {
  0 <= position < shown.size and overtakes(shown[position], candidates, index, shown[..position])
}

pub spec fn overtakes<Item: Owned>(
  entry: Candidate<Item>,
  candidates: [Candidate<Item>],
  index: Int,
  before: [Candidate<Item>],
) -> Bool {
  opaque

  0 <= index < candidates.size
    and not has_id(before, candidates[index].id)
    and any chosen, candidate in candidates {
      candidate.id == entry.id and outranks(candidates, index, chosen)
    }
}

// Each candidate that's overtaken from `start` on has a demotion, for that position or an earlier
// one.
pub spec fn lists_all_overtaken<Item: Owned>(
  demotions: [Demotion],
  candidates: [Candidate<Item>],
  shown: [Candidate<Item>],
  start: Size,
) -> Bool {
  opaque

  every position in start..shown.size {
    every index, candidate in candidates {
      if is_overtaken(candidates, index, shown, position) {
        any demotion in demotions {
          demotion.id == candidate.id and demotion.position <= position
        }
      }
    }
  }
}

// The demotion's candidate was overtaken where it says, and is given a reason.
pub spec fn is_explained<Item: Owned>(
  demotion: Demotion,
  candidates: [Candidate<Item>],
  shown: [Candidate<Item>],
  start: Size,
) -> Bool {
  opaque

  demotion.position >= start
    and not demotion.reasons.is_empty()
    and any index, candidate in candidates {
      candidate.id == demotion.id and is_overtaken(candidates, index, shown, demotion.position)
    }
}

// If the demotion says that its candidate is pinned at a position, there's such a pin.
pub spec fn names_own_pin(demotion: Demotion, pins: [Pin]) -> Bool {
  every reason in demotion.reasons {
    if reason is :pinned_at(position) {
      any pin in pins { pin.id == demotion.id and pin.position == position }
    }
  }
}

// The reason is true of the candidate, at the position that follows these entries.
pub spec fn Setting.holds_back<Item: Owned, E>(
  self,
  reason: Reason,
  index: Size,
  before: [Candidate<Item>],
  likeness: fn(Item, Item) -> F64 fails E,
) -> Bool {
  opaque

  index < @candidates.size and match reason {
    :pinned_at(position) =>
      position >= @start and pinned_position(@pins, @candidates[index].id) == position
    :would_break(limit, value) => @limits.has(limit) and any seats: Map<Size, Size> {
      @has_seats(seats, before) and any group in @candidates[index].groups {
        group.1 == value and not @has_room(limit, group, before, seats)
      }
    }
    :charged_for(preference, value) => preference.price > 0.0
      and @preferences.has(preference)
      and any seats: Map<Size, Size> {
        @has_seats(seats, before) and any group in @candidates[index].groups {
          group.1 == value and @overrun(preference.limit, group, before, seats) > 0
        }
      }
    :resembles(id, greatest) => @variety > 0.0
      and greatest > 0.0
      and greatest
        == greatest_likeness(@candidates[index].item, recent(before, @lookback), likeness)
      and any pick in recent(before, @lookback) {
        pick.id == id and likeness_of(@candidates[index].item, pick.item, likeness) == greatest
      }
    :behind_pin => any seats: Map<Size, Size> {
      @has_seats(seats, before) and seats.has(before.size)
    }
  }
}

// The reason was true at some position on the page where the candidate was overtaken.
pub spec fn Setting.is_reason<Item: Owned, E>(
  self,
  reason: Reason,
  index: Size,
  shown: [Candidate<Item>],
  likeness: fn(Item, Item) -> F64 fails E,
) -> Bool {
  opaque

  any position in @start..shown.size {
    is_overtaken(@candidates, index, shown, position)
      and @holds_back(reason, index, shown[..position], likeness)
  }
}

pub spec fn Setting.are_justified<Item: Owned, E>(
  self,
  demotions: [Demotion],
  shown: [Candidate<Item>],
  likeness: fn(Item, Item) -> F64 fails E,
) -> Bool {
  opaque

  every demotion in demotions {
    any index, candidate in @candidates {
      candidate.id == demotion.id
        and every reason in demotion.reasons { @is_reason(reason, index, shown, likeness) }
    }
  }
}
