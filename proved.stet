// A function that takes a closure is only proved for the closures that it's given. This file gives
// `next_page` a likeness that can be any function of its items, and that can fail.
import ./varied { Candidate, Page, Rules, State }

pub data UnknownPair {}

pub fn page_for_any_likeness(
  candidates: [Candidate<Int>],
  rules: Rules,
  likenesses: Map<(Int, Int), F64>,
  after: State<Int>,
) -> Page<Int> {
  varied.next_page(
    candidates,
    rules,
    (a, b) => likenesses.get((a, b)) else fail UnknownPair {},
    after,
  )
}
