part of varied

// Where a reader has got to: all that they have been shown, in order. It keeps the candidates
// whole, so that they still count once a later search no longer returns them.
pub type State<Item: Owned> { pub readonly shown: List<Candidate<Item>> }

// The state before the first page.
pub fn State.new() -> State<Item> { State { shown: [] } }
