// Measures how much a candidate resembles the recent entries.

part of varied

// A candidate's greatest likeness to the recent picks before the position `compared`, and the
// position of the first that's so alike. It starts at 0 and only grows until that pick is
// forgotten. So one that's out of date still bounds the candidate's worth, and most never have to
// be brought up to date.
type Resemblance { likeness: F64 = 0.0, position: Size = 0, compared: Size = 0 }

// Compares the candidate with the recent picks that it hasn't been compared with yet. It stops
// early if that brings the candidate's worth down to `floor`.
fn Resemblance.catch_up<Item: Owned, E>(
  edit self,
  candidate: Candidate<Item>,
  shown: [Candidate<Item>],
  start: Size,
  forgotten: Size,
  variety: Variety,
  charge: F64,
  floor: F64?,
  likeness: fn(Item, Item) -> F64 fails E,
) fails Problem | E {
  proved require start <= shown.size, forgotten <= shown.size, @is_within(shown.size)

  claim if is_always_finite(likeness) { succeeds }
  claim if fails Problem.likeness_not_finite(_, id) { has_id(shown[start..], id) }
  claim @is_within(shown.size)
  claim if (old self).is_true(candidate.item, shown, forgotten, likeness) {
    @is_true(candidate.item, shown, forgotten, likeness)
  }

  claim if succeeds { @is_recent(forgotten) }
  claim if succeeds {
    @compared >= shown.size
      or (floor is some(lowest)
        and @position >= forgotten
        and worth_after(self, candidate.score, variety, charge) <= lowest)
  }

  if @position < forgotten { @forget(candidate, shown, start, forgotten, likeness) }
  for position in @compared..shown.size {
    found = finite_likeness(candidate, shown, position, start, likeness)
    @compared = position + 1
    if found <= @likeness { continue }

    (@likeness, @position) = (found, position)
    if floor is some(lowest) and worth_after(self, candidate.score, variety, charge) <= lowest {
      return
    }
  }
}

// Replaces a closest pick that's forgotten with the closest of the recent ones that were compared.
// Only the closest is kept, so they have to be compared again.
fn Resemblance.forget<Item: Owned, E>(
  edit self,
  candidate: Candidate<Item>,
  shown: [Candidate<Item>],
  start: Size,
  forgotten: Size,
  likeness: fn(Item, Item) -> F64 fails E,
) fails Problem | E {
  proved require start <= shown.size, forgotten <= shown.size, @is_within(shown.size)

  claim if is_always_finite(likeness) { succeeds }
  claim if fails Problem.likeness_not_finite(_, id) { has_id(shown[start..], id) }
  claim @is_within(shown.size)
  claim if succeeds { @is_recent(forgotten) and @compared >= forgotten }
  claim if (old self).is_true(candidate.item, shown, forgotten, likeness) {
    @is_true(candidate.item, shown, forgotten, likeness)
  }

  var closest = Resemblance { compared: max(@compared, forgotten) }
  for position in forgotten..@compared {
    invariant Resemblance { ..closest, compared: position }.is_true(
      candidate.item, shown, forgotten, likeness,
    )

    // None of them is more alike than the forgotten one.
    if closest.likeness >= @likeness { break }
    found = finite_likeness(candidate, shown, position, start, likeness)
    if found > closest.likeness { (closest.likeness, closest.position) = (found, position) }
  }

  self = closest
}

// The candidate's likeness to the pick at a position. One that isn't finite is refused if the pick
// is on this page, which begins at `start`. The caller can't take back an earlier one, so there it
// counts as 0.
fn finite_likeness<Item: Owned, E>(
  candidate: Candidate<Item>,
  shown: [Candidate<Item>],
  position: Size,
  start: Size,
  likeness: fn(Item, Item) -> F64 fails E,
) -> F64 fails Problem | E {
  proved require position < shown.size, start <= shown.size

  claim if is_always_finite(likeness) { succeeds }
  claim if fails Problem.likeness_not_finite(_, id) { has_id(shown[start..], id) }
  claim if succeeds { result.is_finite() }
  claim if succeeds {
    identical(result, likeness_of(candidate.item, shown[position].item, likeness))
  }

  found = likeness(candidate.item, shown[position].item)
  if found.is_finite() { return found }
  if position >= start {
    fail Problem.likeness_not_finite(candidate.id, shown[position].id)
  }

  0.0
}

// Marginal relevance less the charge.
fn worth_after(resemblance: Resemblance, score: F64, variety: Variety, charge: F64) -> F64 {
  score - variety * resemblance.likeness - charge
}
