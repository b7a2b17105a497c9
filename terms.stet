// The terms that the claims of `next_page` are written in, here and in terms/. They call none of
// the package's code, and none of this is compiled.

part of varied

pub spec fn has_id<Item: Owned>(list: [Candidate<Item>], id: Str) -> Bool {
  any candidate in list { candidate.id == id }
}

pub spec fn has_distinct_ids<Item: Owned>(list: [Candidate<Item>]) -> Bool {
  every a in 0..list.size {
    every b in 0..a { list[a].id != list[b].id }
  }
}

pub spec fn has_finite_scores<Item: Owned>(list: [Candidate<Item>]) -> Bool {
  every candidate in list { candidate.score.is_finite() }
}

pub spec fn is_unseen<Item: Owned>(
  id: Str,
  candidates: [Candidate<Item>],
  shown: [Candidate<Item>],
) -> Bool {
  has_id(candidates, id) and not has_id(shown, id)
}

pub spec fn unseen_count<Item: Owned>(
  candidates: [Candidate<Item>],
  shown: [Candidate<Item>],
) -> Int {
  candidates.count(candidate => not has_id(shown, candidate.id))
}

// No two pins share a position or an id.
pub spec fn are_consistent(pins: [Pin]) -> Bool {
  every a in 0..pins.size {
    every b in 0..a {
      pins[a].position != pins[b].position and pins[a].id != pins[b].id
    }
  }
}

pub spec fn Rules.are_plain(self) -> Bool {
  @variety == 0.0 and @limits.is_empty() and @pins.is_empty() and cost_nothing(@preferences)
}

// The candidate at index `a` is the more relevant: it has the higher score, or has the same score
// and was given first.
pub spec fn outranks<Item: Owned>(candidates: [Candidate<Item>], a: Int, b: Int) -> Bool {
  0 <= a < candidates.size
    and 0 <= b < candidates.size
    and (candidates[a].score > candidates[b].score
      or (candidates[a].score == candidates[b].score and a < b))
}

// The entry is a candidate that outranks every other that's missing from `shown`.
pub spec fn is_most_relevant<Item: Owned>(
  entry: Candidate<Item>,
  candidates: [Candidate<Item>],
  shown: [Candidate<Item>],
) -> Bool {
  opaque

  any chosen in 0..candidates.size {
    identical(candidates[chosen], entry) and every other, candidate in candidates {
      other == chosen or has_id(shown, candidate.id) or outranks(candidates, chosen, other)
    }
  }
}

pub spec fn are_most_relevant<Item: Owned>(
  shown: [Candidate<Item>],
  candidates: [Candidate<Item>],
  start: Size,
) -> Bool {
  opaque

  every position in start..shown.size {
    is_most_relevant(shown[position], candidates, shown[..position])
  }
}

// How many entries are forgotten at a position. They're the first ones, and the rest are recent.
pub spec fn forgotten_count(position: Int, lookback: Size?) -> Int {
  claim 0 <= result <= max(position, 0)

  if lookback is some(count) and count < position { position - count } else { 0 }
}

// Those of these entries that are recent at the position that follows them.
pub spec fn recent<Item: Owned>(before: [Candidate<Item>], lookback: Size?) -> [Candidate<Item>] {
  before[forgotten_count(before.size, lookback)..]
}

// All that stays the same while one page is filled. The page has the positions in start..end, and
// the whole list would have those in 0..list_end.
pub spec data Setting<Item: Owned> {
  candidates: List<Candidate<Item>>,
  limits: List<Limit>,
  preferences: List<Preference>,
  variety: Variety,
  lookback: Size?,
  pins: List<Pin>,
  start: Size,
  end: Size,
  list_end: Size,
}

pub spec fn Page.setting(self, candidates: [Candidate<Item>], rules: Rules) -> Setting<Item> {
  Setting {
    candidates,
    limits: rules.limits,
    preferences: rules.preferences,
    variety: rules.variety,
    lookback: rules.lookback,
    pins: rules.pins,
    start: @start,
    end: @next.shown.size,
    list_end: @next.shown.size + @remaining,
  }
}

// The candidate hasn't been shown, and isn't being held for a seat.
pub spec fn Setting.is_free(self, index: Int, before: [Candidate<Item>]) -> Bool {
  0 <= index < @candidates.size
    and not has_id(before, @candidates[index].id)
    and not is_held(@candidates[index].id, @pins, before)
}
