// What the claims mean by the greatest worth.

part of varied

pub spec fn is_always_finite<Item: Owned, E>(likeness: fn(Item, Item) -> F64 fails E) -> Bool {
  every a: Item {
    every b: Item { likeness(a, b) returns found and found.is_finite() }
  }
}

// How alike two items are. A likeness to an earlier page's entry counts as 0 if it isn't finite. A
// call fails if it meets any other that isn't, or one that fails. So a call that returns a page
// never needed those, and they can count as 0 too.
pub spec fn likeness_of<Item: Owned, E>(
  item: Item,
  earlier: Item,
  likeness: fn(Item, Item) -> F64 fails E,
) -> F64 {
  if not likeness(item, earlier) returns _ { return 0.0 }
  found = likeness(item, earlier) catch _ { return 0.0 }
  if found.is_finite() { found } else { 0.0 }
}

// An item's greatest likeness to any of these picks, and at least 0.
pub spec fn greatest_likeness<Item: Owned, E>(
  item: Item,
  picks: [Candidate<Item>],
  likeness: fn(Item, Item) -> F64 fails E,
) -> F64 {
  opaque

  claim result.is_finite() and result >= 0.0
  claim every pick in picks { likeness_of(item, pick.item, likeness) <= result }
  claim result == 0.0 or any pick in picks { likeness_of(item, pick.item, likeness) == result }

  if picks.is_empty() { return 0.0 }
  others = greatest_likeness(item, picks[..picks.size - 1], likeness)
  last = likeness_of(item, picks[picks.size - 1].item, likeness)
  if last > others { last } else { others }
}

// A candidate's marginal relevance after these picks.
pub spec fn marginal_relevance<Item: Owned, E>(
  candidate: Candidate<Item>,
  variety: Variety,
  picks: [Candidate<Item>],
  likeness: fn(Item, Item) -> F64 fails E,
) -> F64 {
  opaque

  candidate.score - variety * greatest_likeness(candidate.item, picks, likeness)
}

// That after the recent entries, less its charge.
pub spec fn Setting.worth<Item: Owned, E>(
  self,
  candidate: Candidate<Item>,
  before: [Candidate<Item>],
  seats: Map<Size, Size>,
  likeness: fn(Item, Item) -> F64 fails E,
) -> F64 {
  marginal_relevance(candidate, @variety, recent(before, @lookback), likeness)
    - @charge(@preferences, candidate.groups, before, seats)
}

// Unless it was held, the entry is worth more than any other free candidate that fits, or is
// worth as much and outranks it.
pub spec fn Setting.is_best<Item: Owned, E>(
  self,
  entry: Candidate<Item>,
  before: [Candidate<Item>],
  likeness: fn(Item, Item) -> F64 fails E,
) -> Bool {
  opaque

  is_held(entry.id, @pins, before) or any seats: Map<Size, Size> {
    @has_seats(seats, before) and any chosen in 0..@candidates.size {
      identical(@candidates[chosen], entry) and every index, other in @candidates {
        if index != chosen and @is_free(index, before) and @fits_all(other.groups, before, seats) {
          ours = @worth(entry, before, seats, likeness)
          theirs = @worth(other, before, seats, likeness)
          ours > theirs or (ours == theirs and outranks(@candidates, chosen, index))
        }
      }
    }
  }
}

pub spec fn Setting.are_best<Item: Owned, E>(
  self,
  shown: [Candidate<Item>],
  likeness: fn(Item, Item) -> F64 fails E,
) -> Bool {
  opaque

  every position in @start..shown.size { @is_best(shown[position], shown[..position], likeness) }
}
