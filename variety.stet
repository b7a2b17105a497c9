// Measures how much a candidate resembles the recent entries.

part of varied

// A candidate's greatest likeness to the recent picks before the position `compared`, and the
// position of the first that's so alike. It starts at 0 and only grows until that pick is
// forgotten. So one that's out of date still bounds the candidate's worth, and most never have to
// be brought up to date.
type Resemblance { likeness: F64 = 0.0, position: Size = 0, compared: Size = 0 }

// What's still known, once the picks before `first_recent` are forgotten. If the closest was one of
// them, that's nothing, since the next closest isn't kept.
fn Resemblance.since(self, first_recent: Size) -> Resemblance {
  if @position >= first_recent { return self }
  Resemblance {
    compared: if @likeness > 0.0 { first_recent } else { max(@compared, first_recent) },
  }
}

// Compares the candidate with the recent picks that it hasn't been compared with yet. It stops
// early if that brings the candidate's worth down to `floor`.
fn Resemblance.catch_up<Item: Owned, E>(
  edit self,
  candidate: Candidate<Item>,
  shown: [Candidate<Item>],
  first_recent: Size,
  variety: Variety,
  charge: F64,
  floor: F64?,
  likeness: fn(Item, Item) -> F64 fails E,
) fails Problem | E {
  claim if is_always_finite(likeness) { succeeds }
  claim @position == old @position or @position < shown.size
  claim if (old self).is_true(candidate.item, shown, likeness) {
    @is_true(candidate.item, shown, likeness)
  }

  claim if succeeds {
    @compared >= shown.size
      or (floor is some(lowest) and worth_after(self, candidate.score, variety, charge) <= lowest)
  }

  self = @since(first_recent)
  for position in @compared..shown.size {
    earlier = shown[position]
    found = likeness(candidate.item, earlier.item)
    if not found.is_finite() { fail Problem.likeness_not_finite(candidate.id, earlier.id) }
    @compared = position + 1
    if found <= @likeness { continue }

    (@likeness, @position) = (found, position)
    if floor is some(lowest) and worth_after(self, candidate.score, variety, charge) <= lowest {
      return
    }
  }
}

// Marginal relevance less the charge.
fn worth_after(resemblance: Resemblance, score: F64, variety: Variety, charge: F64) -> F64 {
  score - variety * resemblance.likeness - charge
}
