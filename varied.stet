// Reorders scored results so that each page balances relevance against repetition.

pub module

part draft, limits, ranking, state, variety

// One result that may be shown. The id says which results are the same from one page to the next.
// A higher score is more relevant. The item is the caller's own, and is what likeness compares.
pub data Candidate<Item: Owned> { id: Text, score: F64, item: Item, groups: List<Group> = [] }

// A facet and a value, such as ("seller", "Acme"). A candidate may have several values for a facet,
// and counts toward each. With none, that facet's limits don't apply to it.
pub type Group = (Text, Text)

// A limit applies to each of its facet's groups separately. The first two are the caps.
pub type Limit =
  // At most this many of a group on each page.
  | per_page(facet: Text, most: Size)
  // At most this many of a group over all the pages.
  | in_total(facet: Text, most: Size)
  // At least this many other items between two of a group, even across a page break.
  | spaced(facet: Text, gap: Size)

pub type PageSize = Int where it >= 1

// How much score a candidate loses for a likeness of 1 to an earlier pick. 0 turns variety off.
pub type Variety = F64 where it >= 0.0 and it.is_finite()

pub data Rules { page_size: PageSize = 10, variety: Variety = 0.0, limits: List<Limit> = [] }

pub data Page<Item: Owned> {
  // The position of the first entry. Positions count from 0, and run on across pages.
  start: Size,
  entries: List<Candidate<Item>>,
  // Every limit that an entry breaks, in order of position.
  breaches: List<Breach>,
  // How many of the candidates haven't been shown yet.
  remaining: Size,
  // Pass this to `next_page` to get the page after this one.
  next: State<Item>,
}

// An entry that's one too many of its group, given the entries before it.
pub data Breach { position: Size, id: Text, limit: Limit, group: Text }

// Why a page couldn't be made.
pub type Problem =
  | duplicate_id(id: Text)
  | score_not_finite(id: Text)
  | likeness_not_finite(id: Text, earlier_id: Text)

Problem is Shown {
  fn text(self) -> Text {
    match self {
      :duplicate_id(id) => "two candidates have the id {id}"
      :score_not_finite(id) => "the score of {id} isn't finite"
      :likeness_not_finite(id, earlier_id) => "the likeness of {id} to {earlier_id} isn't finite"
    }
  }
}

// Returns the page that follows `after`, or the first page if that's left out. The candidates can
// be in any order, and may differ from those of earlier calls. Any that were already shown are
// skipped.
//
// `likeness` is given a candidate's item and then an earlier pick's. It returns 0 or less if
// they're unrelated, and usually 1 if they're the same. It's only called for the pairs that matter.
pub fn next_page<Item: Owned + Copy, E>(
  candidates: [Candidate<Item>],
  rules: Rules,
  likeness: fn(Item, Item) -> F64 fails E,
  take after: State<Item> = State.new(),
) -> Page<Item> fails Problem | E {
  check_candidates(candidates)
  var draft = Draft.new(candidates, rules, take after.shown)
  start = draft.shown.size
  for _ in start..draft.tally.end { draft.place(draft.choose(likeness)) }

  Page {
    start,
    entries: copy draft.shown[start..],
    breaches: take draft.breaches,
    remaining: draft.waiting.size,
    next: State { shown: take draft.shown },
  }
}
