// Checks the candidates, and puts them in plain relevance order.

part of varied

// A repeated id is refused because the two may have different scores or groups, and only the caller
// knows which is right.
fn check_candidates<Item: Owned>(candidates: [Candidate<Item>]) {
  var ids = Set<Str>()
  for candidate in candidates {
    if not candidate.score.is_finite() { fail Problem.score_not_finite(candidate.id) }
    if not ids.add(candidate.id) { fail Problem.duplicate_id(candidate.id) }
  }
}

// Returns the indexes of the candidates that haven't been shown, most relevant first. Equal scores
// stay in the caller's order.
fn rank_unseen<Item: Owned>(candidates: [Candidate<Item>], shown: [Candidate<Item>]) -> List<Size> {
  var seen = Set<Str>()
  for earlier in shown { seen.add(earlier.id) }

  var unseen = List<Size>()
  for index, candidate in candidates {
    if not seen.has(candidate.id) { unseen.push(index) }
  }

  unseen.sort_with((a, b) => candidates[a].score > candidates[b].score)
  unseen
}
