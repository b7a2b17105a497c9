// The terms that the claims are written in. None of this is compiled.

part of varied

pub spec fn has_id<Item: Owned>(list: [Candidate<Item>], id: Str) -> Bool {
  any candidate in list { candidate.id == id }
}

pub spec fn has_distinct_ids<Item: Owned>(list: [Candidate<Item>]) -> Bool {
  every a in 0..list.size {
    every b in 0..a { list[a].id != list[b].id }
  }
}

pub spec fn has_finite_scores<Item: Owned>(list: [Candidate<Item>]) -> Bool {
  every candidate in list { candidate.score.is_finite() }
}

pub spec fn is_unseen<Item: Owned>(
  id: Str,
  candidates: [Candidate<Item>],
  shown: [Candidate<Item>],
) -> Bool {
  has_id(candidates, id) and not has_id(shown, id)
}

// No two pins share a position or an id.
pub spec fn are_consistent(pins: [Pin]) -> Bool {
  every a in 0..pins.size {
    every b in 0..a {
      pins[a].position != pins[b].position and pins[a].id != pins[b].id
    }
  }
}

// If the pin's candidate is waiting, and its position is still to be filled, that's reserved for
// it.
spec fn Seating.keeps<Item: Owned>(
  self,
  pin: Pin,
  candidates: [Candidate<Item>],
  waiting: [Size],
  start: Int,
) -> Bool {
  every index in waiting {
    if index < candidates.size
        and candidates[index].id == pin.id
        and start <= pin.position < start + waiting.size {
      @holders.get(pin.position) == index
    }
  }
}

pub spec fn Rules.are_plain(self) -> Bool {
  @variety == 0.0 and @limits.is_empty() and @pins.is_empty()
}

// No candidate that's missing from `shown` has a higher score than the entry.
pub spec fn is_most_relevant<Item: Owned>(
  entry: Candidate<Item>,
  candidates: [Candidate<Item>],
  shown: [Candidate<Item>],
) -> Bool {
  every candidate in candidates {
    has_id(shown, candidate.id) or candidate.score <= entry.score
  }
}

// These are indexes of candidates, and their scores never rise.
spec fn is_ranked<Item: Owned>(indexes: [Size], candidates: [Candidate<Item>]) -> Bool {
  (every index in indexes { index < candidates.size }) and every a in 0..indexes.size {
    every b in 0..a { candidates[indexes[a]].score <= candidates[indexes[b]].score }
  }
}

// Nothing in the draft could move a candidate from its place by relevance.
spec fn Draft.is_plain(self) -> Bool {
  @variety == 0.0
    and @seating.holders.is_empty()
    and (every seat in @seating.seats { seat is none })
    and (every buckets in @buckets { buckets.is_empty() })
    and every resemblance in @resemblances { resemblance.likeness == 0.0 }
}
