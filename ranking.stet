// Checks the candidates, and puts them in plain relevance order.

part of varied

// A repeated id is refused because the two may have different scores or groups, and only the caller
// knows which is right.
fn check_candidates<Item: Owned>(candidates: [Candidate<Item>]) {
  claim succeeds == (has_distinct_ids(candidates) and has_finite_scores(candidates))
  claim never fails Problem.likeness_not_finite(_, _)

  if repeated_id(candidates) is some(id) { fail Problem.duplicate_id(id) }
  for candidate in candidates {
    if not candidate.score.is_finite() { fail Problem.score_not_finite(candidate.id) }
  }
}

fn repeated_id<Item: Owned>(candidates: [Candidate<Item>]) -> Str? {
  claim (result is none) == has_distinct_ids(candidates)

  var ids = Set<Str>()
  ids.reserve(candidates.size)
  for at, candidate in candidates {
    invariant every id: Str { ids.has(id) == has_id(candidates[..at], id) }

    if not ids.add(candidate.id) { return candidate.id }
  }

  none
}

// Returns the indexes of the candidates that haven't been shown, most relevant first. Equal scores
// stay in the caller's order.
fn rank_unseen<Item: Owned>(candidates: [Candidate<Item>], shown: [Candidate<Item>]) -> List<Size> {
  proved require has_finite_scores(candidates)

  claim is_ranked(result, candidates)
  claim result.size == unseen_count(candidates, shown)
  claim every index in result {
    index < candidates.size and not has_id(shown, candidates[index].id)
  }

  claim every index, candidate in candidates { has_id(shown, candidate.id) or result.has(index) }
  claim every a in 0..result.size {
    every b in 0..a { result[a] != result[b] }
  }

  var seen = Set<Str>()
  for at, earlier in shown {
    invariant every id: Str { seen.has(id) == has_id(shown[..at], id) }

    seen.add(earlier.id)
  }

  var unseen = List<Size>()
  for index, candidate in candidates {
    invariant unseen.size == unseen_count(candidates[..index], shown)
    invariant every a in 0..unseen.size {
      unseen[a] < index and every b in 0..a { unseen[b] < unseen[a] }
    }

    if not seen.has(candidate.id) { unseen.push(index) }
  }

  unseen.sort_with((a, b) => candidates[a].score > candidates[b].score)

  // The sort is stable, so the indexes of equal scores still rise.
  prove every late in 0..unseen.size {
    every early in 0..late { outranks(candidates, unseen[early], unseen[late]) }
  }

  unseen
}
