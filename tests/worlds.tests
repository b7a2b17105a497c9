// Makes small random searches, crowded enough that ties, clashes and missed pins are common.
import random
import varied { Candidate, Limit, Pin, Preference, Rules, State, next_page }

const facets: List<Text> = ["seller", "tag"]
const most_ids = 14

// Each item is a point on a line. This isn't symmetric, and goes below 0 and above 1. Nothing has a
// finite likeness to a point below 0.
pub fn nearness(item: Int, earlier: Int) -> F64 {
  if earlier < 0 { return F64(item - 1) / 0.0 }
  1.25 - F64((2 * item - earlier).abs()) / 4.0
}

pub fn state_after(entries: [Candidate<Int>]) -> State<Int> {
  var state = State<Int>.new()
  for entry in entries { state = next_page([entry], Rules {}, nearness, state).next }
  state
}

pub fn random_candidates(edit rng: random.Rng) -> List<Candidate<Int>> {
  var candidates = List<Candidate<Int>>()
  for number in 0..most_ids {
    var candidate = Candidate {
      id: "r{number}",
      score: F64(rng.below(9) - 2) / 4.0,
      item: rng.below(5),
    }

    for _ in 0..rng.below(4) {
      candidate.groups.push((facets[rng.below(2)], "g{rng.below(3)}"))
    }

    candidates.push(candidate)
  }

  rng.shuffle(edit candidates)
  candidates.truncate(rng.below(most_ids + 1))
  candidates
}

pub fn random_rules(edit rng: random.Rng) -> Rules {
  var rules = Rules { page_size: 1 + rng.below(6), variety: F64(rng.below(4)) / 2.0 }
  for _ in 0..rng.below(4) { rules.limits.push(random_limit(edit rng)) }
  for _ in 0..rng.below(4) {
    // Like the scores, prices are in quarters, so that the sums are exact and ties are common.
    price = F64(rng.below(5)) / 4.0
    rules.preferences.push(Preference { limit: random_limit(edit rng), price })
  }

  for _ in 0..rng.below(5) {
    pin = Pin { position: rng.below(most_ids), id: "r{rng.below(most_ids)}" }
    if rules.pins.all(other => other.position != pin.position and other.id != pin.id) {
      rules.pins.push(pin)
    }
  }

  if rng.below(2) == 0 { rules.lookback = rng.below(6) }
  rules
}

fn random_limit(edit rng: random.Rng) -> Limit {
  facet = facets[rng.below(2)]
  match rng.below(3) {
    0 => :per_page(facet, rng.below(3))
    1 => :in_total(facet, rng.below(4))
    else => :spaced(facet, rng.below(4))
  }
}
