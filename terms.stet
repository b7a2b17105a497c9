// The terms that the claims are written in. None of this is compiled.

part of varied

pub spec fn has_id<Item: Owned>(list: [Candidate<Item>], id: Str) -> Bool {
  any candidate in list { candidate.id == id }
}

pub spec fn has_distinct_ids<Item: Owned>(list: [Candidate<Item>]) -> Bool {
  every a in 0..list.size {
    every b in 0..a { list[a].id != list[b].id }
  }
}

pub spec fn has_finite_scores<Item: Owned>(list: [Candidate<Item>]) -> Bool {
  every candidate in list { candidate.score.is_finite() }
}

pub spec fn is_unseen<Item: Owned>(
  id: Str,
  candidates: [Candidate<Item>],
  shown: [Candidate<Item>],
) -> Bool {
  has_id(candidates, id) and not has_id(shown, id)
}

pub spec fn unseen_count<Item: Owned>(
  candidates: [Candidate<Item>],
  shown: [Candidate<Item>],
) -> Int {
  candidates.count(candidate => not has_id(shown, candidate.id))
}

// No two pins share a position or an id.
pub spec fn are_consistent(pins: [Pin]) -> Bool {
  every a in 0..pins.size {
    every b in 0..a {
      pins[a].position != pins[b].position and pins[a].id != pins[b].id
    }
  }
}

// The position that an id is pinned at, or -1 if it has no pin.
pub spec fn pinned_position(pins: [Pin], id: Str) -> Int {
  opaque

  claim if result == -1 {
    every pin in pins { pin.id != id }
  } else {
    any pin in pins { pin.id == id and pin.position == result }
  }

  at = pins.find_where(pin => pin.id == id) else return -1
  pins[at].position
}

// The id isn't on the earlier pages, and is pinned at a position that they didn't fill.
pub spec fn is_held<Item: Owned>(id: Str, pins: [Pin], earlier: [Candidate<Item>]) -> Bool {
  not has_id(earlier, id) and pinned_position(pins, id) >= earlier.size
}

// `seats` maps positions to indexes of candidates, and says where each held candidate goes.
pub spec fn are_seats<Item: Owned>(
  seats: Map<Size, Size>,
  candidates: [Candidate<Item>],
  pins: [Pin],
  earlier: [Candidate<Item>],
) -> Bool {
  opaque

  list_end = earlier.size + unseen_count(candidates, earlier)
  wanted = candidates.map(candidate => pinned_position(pins, candidate.id))
  (every position, index in seats {
    earlier.size <= position < list_end
      and index < candidates.size
      and is_held(candidates[index].id, pins, earlier)
      and is_seat(position, wanted[index], seats, wanted, list_end)
  })
    and (every position, index in seats {
      every other_position, other in seats { other != index or other_position == position }
    })
    and every index, candidate in candidates {
      if is_held(candidate.id, pins, earlier) {
        any _, holder in seats { holder == index }
      }
    }
}

// A seat is the pin's own position, unless the list ends before that. Then every position
// after the seat went to a pin that can be kept, or to one that's even further past the end.
pub spec fn is_seat(
  position: Int,
  own: Int,
  seats: Map<Size, Size>,
  wanted: [Int],
  list_end: Int,
) -> Bool {
  if own < list_end { return position == own }
  every later in position + 1..list_end {
    seats.get(later) is some(other) and other < wanted.size and not list_end <= wanted[other] <= own
  }
}

// Each candidate that has a seat is there, or is yet to be shown if the list hasn't got that far.
pub spec fn are_kept<Item: Owned>(
  seats: Map<Size, Size>,
  candidates: [Candidate<Item>],
  shown: [Candidate<Item>],
) -> Bool {
  every position, index in seats {
    index < candidates.size
      and if position < shown.size {
        shown[position].id == candidates[index].id
      } else {
        not has_id(shown, candidates[index].id)
      }
  }
}

// The pin was kept on an earlier page, or its candidate is to come and the list has its position.
pub spec fn can_be_kept<Item: Owned>(
  pin: Pin,
  candidates: [Candidate<Item>],
  earlier: [Candidate<Item>],
) -> Bool {
  if pin.position < earlier.size { return earlier[pin.position].id == pin.id }
  is_unseen(pin.id, candidates, earlier)
    and pin.position < earlier.size + unseen_count(candidates, earlier)
}

// The pin can't be kept, and that's for the cause given.
pub spec fn MissedPin.is_true<Item: Owned>(
  self,
  candidates: [Candidate<Item>],
  earlier: [Candidate<Item>],
) -> Bool {
  opaque

  not can_be_kept(@pin, candidates, earlier) and match @cause {
    :not_a_candidate => not has_id(candidates, @pin.id) and not has_id(earlier, @pin.id)
    :shown_at(position) => position < earlier.size and earlier[position].id == @pin.id
    :position_passed => is_unseen(@pin.id, candidates, earlier) and @pin.position < earlier.size
    :too_few_results => is_unseen(@pin.id, candidates, earlier) and @pin.position >= earlier.size
  }
}

// These are just the pins that can't be kept.
pub spec fn are_missed<Item: Owned>(
  missed: [MissedPin],
  pins: [Pin],
  candidates: [Candidate<Item>],
  earlier: [Candidate<Item>],
) -> Bool {
  opaque

  (every miss in missed { pins.has(miss.pin) and miss.is_true(candidates, earlier) })
    and every pin in pins {
      can_be_kept(pin, candidates, earlier) or any miss in missed { miss.pin == pin }
    }
}

pub spec fn Rules.are_plain(self) -> Bool {
  @variety == 0.0 and @limits.is_empty() and @pins.is_empty()
}

// The candidate at index `a` is the more relevant: it has the higher score, or has the same score
// and was given first.
pub spec fn outranks<Item: Owned>(candidates: [Candidate<Item>], a: Int, b: Int) -> Bool {
  0 <= a < candidates.size
    and 0 <= b < candidates.size
    and (candidates[a].score > candidates[b].score
      or (candidates[a].score == candidates[b].score and a < b))
}

// The entry is a candidate that outranks every other that's missing from `shown`.
pub spec fn is_most_relevant<Item: Owned>(
  entry: Candidate<Item>,
  candidates: [Candidate<Item>],
  shown: [Candidate<Item>],
) -> Bool {
  opaque

  any chosen in 0..candidates.size {
    identical(candidates[chosen], entry) and every other, candidate in candidates {
      other == chosen or has_id(shown, candidate.id) or outranks(candidates, chosen, other)
    }
  }
}

// These are the indexes of just the candidates that haven't been shown.
spec fn are_unseen<Item: Owned>(
  indexes: [Size],
  candidates: [Candidate<Item>],
  shown: [Candidate<Item>],
) -> Bool {
  (every index in indexes {
    index < candidates.size and not has_id(shown, candidates[index].id)
  }) and every index, candidate in candidates { has_id(shown, candidate.id) or indexes.has(index) }
}

// These are indexes of candidates, and each outranks those after it.
spec fn is_ranked<Item: Owned>(indexes: [Size], candidates: [Candidate<Item>]) -> Bool {
  (every index in indexes { index < candidates.size }) and every a in 0..indexes.size {
    every b in 0..a { outranks(candidates, indexes[b], indexes[a]) }
  }
}

// Nothing in the draft could move a candidate from its place by relevance.
spec fn Draft.is_plain(self) -> Bool {
  @variety == 0.0
    and @seating.holders.is_empty()
    and (every seat in @seating.seats { seat is none })
    and (every buckets in @buckets { buckets.is_empty() })
    and every resemblance in @resemblances { resemblance.likeness == 0.0 }
}

// One more member of a bucket at this position would be within its limit.
spec fn Tally.has_room(self, number: Size, position: Int) -> Bool {
  number < @buckets.size and match @buckets[number].limit {
    :per_page(_, most) => @buckets[number].positions.count(at => @start <= at < @end) < most
    :in_total(_, most) => @buckets[number].positions.size < most
    :spaced(_, gap) => every at in @buckets[number].positions {
      at < position - gap or at > position + gap
    }
  }
}

spec fn Tally.fits_caps(self, buckets: [Size], position: Int) -> Bool {
  every number in buckets {
    @has_room(number, position)
      or (number < @buckets.size and @buckets[number].limit is :spaced(_, _))
  }
}

spec fn Tally.fits_all(self, buckets: [Size], position: Int) -> Bool {
  every number in buckets { @has_room(number, position) }
}

spec fn Tally.is_measured_by(self, strain: Strain, buckets: [Size], position: Int) -> Bool {
  strain.caps >= 0
    and strain.spacings >= 0
    and strain.excess >= 0
    and (strain.excess == 0) == (strain.caps == 0 and strain.spacings == 0)
    and (strain.caps == 0) == @fits_caps(buckets, position)
    and (strain.caps == 0 and strain.spacings == 0) == @fits_all(buckets, position)
}

// No position is reserved for this candidate.
spec fn Draft.is_free(self, index: Size) -> Bool {
  index < @seating.seats.size and index < @buckets.size and @seating.seats[index] is none
}

// At the next position, the chosen candidate fits the caps if the other does, and fits all the
// limits if the other does.
spec fn Draft.fits_as_well(self, chosen: Size, other: Size) -> Bool {
  position = @shown.size
  chosen < @buckets.size
    and other < @buckets.size
    and (@tally.fits_caps(@buckets[chosen], position)
      or not @tally.fits_caps(@buckets[other], position))
    and (@tally.fits_all(@buckets[chosen], position)
      or not @tally.fits_all(@buckets[other], position))
}

// The slot's candidate isn't pinned, and fits as well as any other that isn't.
spec fn Draft.is_fair_choice(self, slot: Size) -> Bool {
  slot < @waiting.size and @is_free(@waiting[slot]) and every other in @waiting {
    if @is_free(other) { @fits_as_well(@waiting[slot], other) }
  }
}

// The next position is the seat of the slot's candidate, or is nobody's and that's a fair choice.
spec fn Draft.is_due(self, slot: Size) -> Bool {
  slot < @waiting.size
    and if @seating.holders.get(@shown.size) is some(holder) {
      @waiting[slot] == holder
    } else {
      @is_fair_choice(slot)
    }
}

pub spec fn is_always_finite<Item: Owned, E>(likeness: fn(Item, Item) -> F64 fails E) -> Bool {
  every a: Item {
    every b: Item { likeness(a, b) returns found and found.is_finite() }
  }
}

pub spec fn Limit.is_about(self, facet: Str) -> Bool {
  match self {
    :per_page(own, _) | :in_total(own, _) | :spaced(own, _) => own == facet
  }
}

// How many of these entries are in the group.
pub spec fn members<Item: Owned>(entries: [Candidate<Item>], group: Group) -> Int {
  entries.count(entry => entry.groups.has(group))
}

// After these entries, another member of the group is one too many. Its page begins at `start`.
pub spec fn is_full<Item: Owned>(
  limit: Limit,
  group: Group,
  before: [Candidate<Item>],
  start: Int,
) -> Bool {
  opaque

  limit.is_about(group.0) and match limit {
    :per_page(_, most) => 0 <= start <= before.size and members(before[start..], group) >= most
    :in_total(_, most) => members(before, group) >= most
    :spaced(_, gap) => members(before[max(before.size - gap, 0)..], group) >= 1
  }
}

// The breaches are just those of the entries from `start` on. None is left out, and none made up.
pub spec fn are_breaches<Item: Owned>(
  breaches: [Breach],
  limits: [Limit],
  shown: [Candidate<Item>],
  start: Size,
) -> Bool {
  opaque

  (every breach in breaches {
    start <= breach.position < shown.size
      and is_real(breach, limits, shown[breach.position], shown[..breach.position], start)
  })
    and every position in start..shown.size {
      are_reported(breaches, limits, shown[position], shown[..position], start)
    }
}

pub spec fn is_real<Item: Owned>(
  breach: Breach,
  limits: [Limit],
  entry: Candidate<Item>,
  before: [Candidate<Item>],
  start: Size,
) -> Bool {
  opaque

  breach.position == before.size
    and breach.id == entry.id
    and limits.has(breach.limit)
    and any group in entry.groups {
      group.1 == breach.group and is_full(breach.limit, group, before, start)
    }
}

pub spec fn are_reported<Item: Owned>(
  breaches: [Breach],
  limits: [Limit],
  entry: Candidate<Item>,
  before: [Candidate<Item>],
  start: Size,
) -> Bool {
  opaque

  every limit in limits {
    every group in entry.groups {
      if is_full(limit, group, before, start) {
        any breach in breaches {
          breach.position == before.size and breach.limit == limit and breach.group == group.1
        }
      }
    }
  }
}

// The position has a member of the group, or is the seat of one.
pub spec fn has_member<Item: Owned>(
  position: Int,
  group: Group,
  shown: [Candidate<Item>],
  seats: Map<Size, Size>,
  candidates: [Candidate<Item>],
) -> Bool {
  if 0 <= position < shown.size { return shown[position].groups.has(group) }
  seats.get(position) is some(index)
    and index < candidates.size
    and candidates[index].groups.has(group)
}

// All that stays the same while one page is filled. The page has the positions in start..end, and
// the whole list would have those in 0..list_end.
pub spec data Setting<Item: Owned> {
  candidates: List<Candidate<Item>>,
  limits: List<Limit>,
  variety: Variety,
  seats: Map<Size, Size>,
  start: Size,
  end: Size,
  list_end: Size,
}

pub spec fn Page.setting(
  self,
  candidates: [Candidate<Item>],
  rules: Rules,
  seats: Map<Size, Size>,
) -> Setting<Item> {
  Setting {
    candidates,
    limits: rules.limits,
    variety: rules.variety,
    seats,
    start: @start,
    end: @next.shown.size,
    list_end: @next.shown.size + @remaining,
  }
}

// The candidate hasn't been shown, and isn't being held for a seat.
pub spec fn Setting.is_free(self, index: Int, before: [Candidate<Item>]) -> Bool {
  0 <= index < @candidates.size
    and not has_id(before, @candidates[index].id)
    and every _, holder in @seats { holder != index }
}

// After these entries, the limit has room for another member of the group, beside those that have
// seats.
pub spec fn Setting.has_room(self, limit: Limit, group: Group, before: [Candidate<Item>]) -> Bool {
  opaque

  not limit.is_about(group.0) or match limit {
    :per_page(_, most) => range_list(@start, @end)
        .count(at => has_member(at, group, before, @seats, @candidates))
      < most
    :in_total(_, most) => range_list(0, @list_end)
        .count(at => has_member(at, group, before, @seats, @candidates))
      < most
    :spaced(_, gap) => every at in before.size - gap..before.size + gap + 1 {
      not has_member(at, group, before, @seats, @candidates)
    }
  }
}

pub spec fn Setting.fits_caps(self, groups: [Group], before: [Candidate<Item>]) -> Bool {
  opaque

  every limit in @limits {
    every group in groups { limit is :spaced(_, _) or @has_room(limit, group, before) }
  }
}

pub spec fn Setting.fits_all(self, groups: [Group], before: [Candidate<Item>]) -> Bool {
  opaque

  every limit in @limits {
    every group in groups { @has_room(limit, group, before) }
  }
}

// Unless it's in a seat, the entry fits the caps if any free candidate does, and fits all the
// limits if any does.
pub spec fn Setting.is_fair(self, entry: Candidate<Item>, before: [Candidate<Item>]) -> Bool {
  opaque

  @seats.has(before.size) or every index, other in @candidates {
    if @is_free(index, before) {
      (@fits_caps(entry.groups, before) or not @fits_caps(other.groups, before))
        and (@fits_all(entry.groups, before) or not @fits_all(other.groups, before))
    }
  }
}

pub spec fn Setting.are_fair(self, shown: [Candidate<Item>]) -> Bool {
  opaque

  every position in @start..shown.size { @is_fair(shown[position], shown[..position]) }
}

// A candidate of these groups would be one too many for some cap, counting only the entries before.
pub spec fn breaks_a_cap<Item: Owned>(
  groups: [Group],
  limits: [Limit],
  before: [Candidate<Item>],
  start: Int,
) -> Bool {
  opaque

  any limit in limits {
    any group in groups {
      limit is not :spaced(_, _) and is_full(limit, group, before, start)
    }
  }
}

// If the entry breaks a cap, so would every candidate that's left.
pub spec fn is_unavoidable<Item: Owned>(
  entry: Candidate<Item>,
  candidates: [Candidate<Item>],
  limits: [Limit],
  before: [Candidate<Item>],
  start: Int,
) -> Bool {
  opaque

  not breaks_a_cap(entry.groups, limits, before, start) or every other in candidates {
    has_id(before, other.id) or breaks_a_cap(other.groups, limits, before, start)
  }
}

// How alike two items are. A call fails if it meets a likeness that fails or isn't finite, so one
// that returns a page never needed it, and it can count as 0.
pub spec fn likeness_of<Item: Owned, E>(
  item: Item,
  earlier: Item,
  likeness: fn(Item, Item) -> F64 fails E,
) -> F64 {
  if not likeness(item, earlier) returns _ { return 0.0 }
  found = likeness(item, earlier) catch _ { return 0.0 }
  if found.is_finite() { found } else { 0.0 }
}

// An item's greatest likeness to any of these picks, and at least 0.
pub spec fn greatest_likeness<Item: Owned, E>(
  item: Item,
  picks: [Candidate<Item>],
  likeness: fn(Item, Item) -> F64 fails E,
) -> F64 {
  opaque

  claim result.is_finite() and result >= 0.0
  claim every pick in picks { likeness_of(item, pick.item, likeness) <= result }
  claim result == 0.0 or any pick in picks { likeness_of(item, pick.item, likeness) == result }

  if picks.is_empty() { return 0.0 }
  others = greatest_likeness(item, picks[..picks.size - 1], likeness)
  last = likeness_of(item, picks[picks.size - 1].item, likeness)
  if last > others { last } else { others }
}

// A candidate's marginal relevance after these picks.
pub spec fn worth<Item: Owned, E>(
  candidate: Candidate<Item>,
  variety: Variety,
  picks: [Candidate<Item>],
  likeness: fn(Item, Item) -> F64 fails E,
) -> F64 {
  opaque

  candidate.score - variety * greatest_likeness(candidate.item, picks, likeness)
}

// Unless it's in a seat, the entry is worth more than any other free candidate that fits, or is
// worth as much and outranks it.
pub spec fn Setting.is_best<Item: Owned, E>(
  self,
  entry: Candidate<Item>,
  before: [Candidate<Item>],
  likeness: fn(Item, Item) -> F64 fails E,
) -> Bool {
  opaque

  @seats.has(before.size) or any chosen in 0..@candidates.size {
    identical(@candidates[chosen], entry) and every index, other in @candidates {
      if index != chosen and @is_free(index, before) and @fits_all(other.groups, before) {
        ours = worth(entry, @variety, before, likeness)
        theirs = worth(other, @variety, before, likeness)
        ours > theirs or (ours == theirs and outranks(@candidates, chosen, index))
      }
    }
  }
}

pub spec fn Setting.are_best<Item: Owned, E>(
  self,
  shown: [Candidate<Item>],
  likeness: fn(Item, Item) -> F64 fails E,
) -> Bool {
  opaque

  every position in @start..shown.size { @is_best(shown[position], shown[..position], likeness) }
}

// The candidate was still to be shown when the position went to a less relevant one.
pub spec fn is_overtaken<Item: Owned>(
  candidates: [Candidate<Item>],
  index: Int,
  shown: [Candidate<Item>],
  position: Int,
) -> Bool {
  0 <= position < shown.size and overtakes(shown[position], candidates, index, shown[..position])
}

pub spec fn overtakes<Item: Owned>(
  entry: Candidate<Item>,
  candidates: [Candidate<Item>],
  index: Int,
  before: [Candidate<Item>],
) -> Bool {
  opaque

  0 <= index < candidates.size
    and not has_id(before, candidates[index].id)
    and any chosen, candidate in candidates {
      candidate.id == entry.id and outranks(candidates, index, chosen)
    }
}

// Each candidate that's overtaken from `start` on has a demotion, for that position or an earlier
// one.
pub spec fn lists_all_overtaken<Item: Owned>(
  demotions: [Demotion],
  candidates: [Candidate<Item>],
  shown: [Candidate<Item>],
  start: Size,
) -> Bool {
  opaque

  every position in start..shown.size {
    every index, candidate in candidates {
      if is_overtaken(candidates, index, shown, position) {
        any demotion in demotions {
          demotion.id == candidate.id and demotion.position <= position
        }
      }
    }
  }
}

// The demotion's candidate was overtaken where it says, and is given a reason.
pub spec fn is_explained<Item: Owned>(
  demotion: Demotion,
  candidates: [Candidate<Item>],
  shown: [Candidate<Item>],
  start: Size,
) -> Bool {
  opaque

  demotion.position >= start
    and not demotion.reasons.is_empty()
    and any index, candidate in candidates {
      candidate.id == demotion.id and is_overtaken(candidates, index, shown, demotion.position)
    }
}

// The reason is true of the candidate, at the position that follows these entries.
pub spec fn Setting.holds_back<Item: Owned, E>(
  self,
  reason: Reason,
  index: Size,
  before: [Candidate<Item>],
  likeness: fn(Item, Item) -> F64 fails E,
) -> Bool {
  opaque

  index < @candidates.size and match reason {
    :pinned_at(seat) => @seats.get(seat) == index
    :would_break(limit, value) => @limits.has(limit) and any group in @candidates[index].groups {
      group.1 == value and not @has_room(limit, group, before)
    }
    :resembles(id, greatest) => greatest > 0.0
      and greatest == greatest_likeness(@candidates[index].item, before, likeness)
      and any pick in before {
        pick.id == id and likeness_of(@candidates[index].item, pick.item, likeness) == greatest
      }
    :behind_pin => @seats.has(before.size)
  }
}

// The reason was true at some position on the page where the candidate was overtaken.
pub spec fn Setting.is_reason<Item: Owned, E>(
  self,
  reason: Reason,
  index: Size,
  shown: [Candidate<Item>],
  likeness: fn(Item, Item) -> F64 fails E,
) -> Bool {
  opaque

  any position in @start..shown.size {
    is_overtaken(@candidates, index, shown, position)
      and @holds_back(reason, index, shown[..position], likeness)
  }
}

pub spec fn Setting.are_justified<Item: Owned, E>(
  self,
  demotions: [Demotion],
  shown: [Candidate<Item>],
  likeness: fn(Item, Item) -> F64 fails E,
) -> Bool {
  opaque

  every demotion in demotions {
    any index, candidate in @candidates {
      candidate.id == demotion.id
        and every reason in demotion.reasons { @is_reason(reason, index, shown, likeness) }
    }
  }
}
