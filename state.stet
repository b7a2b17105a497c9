part of varied

// Where a reader has got to: all that they have been shown, in order. It keeps the candidates
// whole, so that they still count once a later search no longer returns them.
pub type State<Item: Owned> { pub readonly shown: List<Candidate<Item>> }
  // No item is shown twice.
  claim has_distinct_ids(@shown)

// The state before the first page.
pub fn State.new() -> State<Item> { State { shown: [] } }

// A server can keep a state between requests as JSON, if its items can be written that way.
pub State<Item: Owned + Copy> is StandIn {
  fn stand_in(self) -> List<Candidate<Item>> { copy @shown }

  rejection = "must not have the same id twice"

  fn from_stand_in(take shown: List<Candidate<Item>>) -> State<Item>? {
    if repeated_id(shown) is not none { return none }
    State { shown }
  }
}

pub State<Item: Json + Copy> is Json
