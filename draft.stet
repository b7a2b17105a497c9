// Fills a page, one position at a time.

part of varied

// A page that's being filled. An "index" is a place in `candidates`, a "slot" is a place in
// `waiting`, and a "position" is a place in `shown`.
type Draft<Item: Owned> {
  candidates: [Candidate<Item>],
  variety: Variety,
  // The earlier pages, and then this one so far.
  shown: List<Candidate<Item>>,
  // The indexes of the candidates that are left, most relevant first.
  waiting: List<Size>,
  // There's one for each index.
  resemblances: List<Resemblance>,
}

// A waiting candidate's offer for the next position.
type Bid { slot: Size, worth: F64 }

fn Draft.new(
  candidates: [Candidate<Item>],
  rules: Rules,
  take shown: List<Candidate<Item>>,
) -> Draft<Item> {
  waiting = rank_unseen(candidates, shown)
  Draft {
    candidates,
    variety: rules.variety,
    shown,
    waiting,
    resemblances: List.filled(candidates.size, Resemblance {}),
  }
}

// Returns the slot with the greatest marginal relevance. A tie goes to the earlier slot.
fn Draft.choose<Item: Owned, E>(edit self, likeness: fn(Item, Item) -> F64 fails E) -> Size
    fails Problem | E {
  var best: Bid? = none
  for slot in 0..@waiting.size {
    index = @waiting[slot]
    if best is some(leader) {
      // Scores only fall from here on, and nothing is worth more than its score.
      if @candidates[index].score <= leader.worth { break }
      if @known_worth(index) <= leader.worth { continue }
    }

    @compare(index, likeness)
    bid = Bid { slot, worth: @known_worth(index) }
    if best is some(leader) and bid.worth <= leader.worth { continue }
    best = bid
  }

  best?.slot else panic("a candidate is waiting for every position")
}

// A candidate's marginal relevance as of its last `compare`, which is at least what it is now.
fn Draft.known_worth(self, index: Size) -> F64 {
  marginal_relevance(@candidates[index].score, @variety, @resemblances[index])
}

fn Draft.compare<Item: Owned, E>(edit self, index: Size, likeness: fn(Item, Item) -> F64 fails E)
    fails Problem | E {
  if @variety > 0.0 {
    @resemblances[index].catch_up(@candidates[index], @shown, likeness)
  }
}

// Gives the next position to the candidate in a slot.
fn Draft.place<Item: Owned + Copy>(edit self, slot: Size) {
  @shown.push(@candidates[@waiting.remove(slot)])
}
