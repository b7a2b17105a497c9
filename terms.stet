// The terms that the claims are written in. None of this is compiled.

part of varied

pub spec fn has_id<Item: Owned>(list: [Candidate<Item>], id: Str) -> Bool {
  any candidate in list { candidate.id == id }
}

pub spec fn has_distinct_ids<Item: Owned>(list: [Candidate<Item>]) -> Bool {
  every a in 0..list.size {
    every b in 0..a { list[a].id != list[b].id }
  }
}

pub spec fn has_finite_scores<Item: Owned>(list: [Candidate<Item>]) -> Bool {
  every candidate in list { candidate.score.is_finite() }
}
