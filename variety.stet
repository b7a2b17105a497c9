// Measures how much a candidate resembles the recent entries.

part of varied

// A candidate's greatest likeness to the recent picks before the position `compared`, and the
// position of the first that's so alike. It starts at 0 and only grows until that pick is
// forgotten. So one that's out of date still bounds the candidate's worth, and most never have to
// be brought up to date.
type Resemblance { likeness: F64 = 0.0, position: Size = 0, compared: Size = 0 }

// The entries that a candidate may be compared with.
type History<Item: Owned> {
  shown: [Candidate<Item>],
  // The position where this page begins.
  start: Size,
  // How many of the first entries are forgotten.
  forgotten: Size,
}
  claim @start <= @shown.size and @forgotten <= @shown.size

// Compares the candidate with the recent picks that it hasn't been compared with yet. It stops
// early if that brings the candidate's worth down to `floor`.
fn Resemblance.catch_up<Item: Owned, E>(
  edit self,
  candidate: Candidate<Item>,
  history: History<Item>,
  variety: Variety,
  charge: F64,
  floor: F64?,
  likeness: fn(Item, Item) -> F64 fails E,
) fails Problem | E {
  proved require @is_within(history.shown.size)

  claim if is_always_finite(likeness) { succeeds }
  claim if fails Problem.likeness_not_finite(_, id) { history.has_on_page(id) }
  claim @is_within(history.shown.size)
  claim if (old self).is_true(candidate.item, history.shown, history.forgotten, likeness) {
    @is_true(candidate.item, history.shown, history.forgotten, likeness)
  }

  claim if succeeds { @is_recent(history.forgotten) }
  claim if succeeds {
    @compared >= history.shown.size
      or (floor is some(lowest)
        and @position >= history.forgotten
        and worth_after(self, candidate.score, variety, charge) <= lowest)
  }

  if @position < history.forgotten { @forget(candidate, history, likeness) }
  for position in @compared..history.shown.size {
    found = history.likeness_at(position, candidate, likeness)
    @compared = position + 1
    if found <= @likeness { continue }

    (@likeness, @position) = (found, position)
    if floor is some(lowest) and worth_after(self, candidate.score, variety, charge) <= lowest {
      return
    }
  }
}

// Replaces a closest pick that's forgotten with the closest of the recent ones that were compared.
// Only the closest is kept, so they have to be compared again.
fn Resemblance.forget<Item: Owned, E>(
  edit self,
  candidate: Candidate<Item>,
  history: History<Item>,
  likeness: fn(Item, Item) -> F64 fails E,
) fails Problem | E {
  proved require @is_within(history.shown.size)

  claim if is_always_finite(likeness) { succeeds }
  claim if fails Problem.likeness_not_finite(_, id) { history.has_on_page(id) }
  claim @is_within(history.shown.size)
  claim if succeeds {
    @is_recent(history.forgotten) and @compared >= history.forgotten
  }

  claim if (old self).is_true(candidate.item, history.shown, history.forgotten, likeness) {
    @is_true(candidate.item, history.shown, history.forgotten, likeness)
  }

  var closest = Resemblance { compared: max(@compared, history.forgotten) }
  for position in history.forgotten..@compared {
    invariant Resemblance { ..closest, compared: position }.is_true(
      candidate.item, history.shown, history.forgotten, likeness,
    )

    // None of them is more alike than the forgotten one.
    if closest.likeness >= @likeness { break }
    found = history.likeness_at(position, candidate, likeness)
    if found > closest.likeness { (closest.likeness, closest.position) = (found, position) }
  }

  self = closest
}

// The candidate's likeness to the pick at a position. One that isn't finite is refused if the pick
// is on this page. The caller can't take back an earlier one, so there it counts as 0.
fn History.likeness_at<Item: Owned, E>(
  self,
  position: Size,
  candidate: Candidate<Item>,
  likeness: fn(Item, Item) -> F64 fails E,
) -> F64 fails Problem | E {
  proved require position < @shown.size

  claim if is_always_finite(likeness) { succeeds }
  claim if fails Problem.likeness_not_finite(_, id) { @has_on_page(id) }
  claim if succeeds { result.is_finite() }
  claim if succeeds {
    identical(result, likeness_of(candidate.item, @shown[position].item, likeness))
  }

  found = likeness(candidate.item, @shown[position].item)
  if found.is_finite() { return found }
  if position >= @start {
    fail Problem.likeness_not_finite(candidate.id, @shown[position].id)
  }

  0.0
}

// Marginal relevance less the charge.
fn worth_after(resemblance: Resemblance, score: F64, variety: Variety, charge: F64) -> F64 {
  score - variety * resemblance.likeness - charge
}
