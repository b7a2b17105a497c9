// Reorders scored results so that each page balances relevance against repetition.

pub module

part ranking, state

// One result that may be shown. The id says which results are the same from one page to the next.
// A higher score is more relevant. The item is the caller's own.
pub data Candidate<Item: Owned> { id: Text, score: F64, item: Item }

pub type PageSize = Int where it >= 1

pub data Rules { page_size: PageSize = 10 }

pub data Page<Item: Owned> {
  // The position of the first entry. Positions count from 0, and run on across pages.
  start: Size,
  entries: List<Candidate<Item>>,
  // How many of the candidates haven't been shown yet.
  remaining: Size,
  // Pass this to `next_page` to get the page after this one.
  next: State<Item>,
}

// Why a page couldn't be made.
pub type Problem = duplicate_id(id: Text) | score_not_finite(id: Text)

Problem is Shown {
  fn text(self) -> Text {
    match self {
      :duplicate_id(id) => "two candidates have the id {id}"
      :score_not_finite(id) => "the score of {id} isn't finite"
    }
  }
}

// Returns the page that follows `after`, or the first page if that's left out. The candidates can
// be in any order, and may differ from those of earlier calls. Any that were already shown are
// skipped.
pub fn next_page<Item: Owned + Copy>(
  candidates: [Candidate<Item>],
  rules: Rules,
  take after: State<Item> = State.new(),
) -> Page<Item> fails Problem {
  check_candidates(candidates)
  var waiting = rank_unseen(candidates, after.shown)
  start = after.shown.size
  var shown = take after.shown
  for _ in 0..min(rules.page_size, waiting.size) { shown.push(candidates[waiting.remove(0)]) }

  Page { start, entries: copy shown[start..], remaining: waiting.size, next: State { shown } }
}
