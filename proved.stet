// A function that takes a closure is only proved for the closures that it's given. This file gives
// `next_page` a likeness that can be any function of its items, and that can fail. The claims on
// panics and on ending are here, since a caller's own likeness could break them.
import json { Json }
import ./varied { Breach, Candidate, Concession, Demotion, MissedPin, Page, Pin, Rules, State }

pub data UnknownPair {}

pub fn page_for_any_likeness(
  candidates: [Candidate<Int>],
  rules: Rules,
  likenesses: Map<(Int, Int), F64>,
  after: State<Int>,
) -> Page<Int> {
  claim never panics
  claim terminates

  varied.next_page(
    candidates,
    rules,
    (a, b) => likenesses.get((a, b)) else fail UnknownPair {},
    after,
  )
}

// A likeness may also have side effects, and give another answer each time that it's asked.
pub fn page_for_changing_likeness(
  candidates: [Candidate<Int>],
  rules: Rules,
  edit answers: List<F64>,
  after: State<Int>,
) -> Page<Int> {
  claim never panics
  claim terminates

  varied.next_page(candidates, rules, (_, _) => answers.pop() else fail UnknownPair {}, after)
}

pub type Likeness = F64 where it.is_finite()

// With a likeness that's always finite, a page is refused only for a repeated id, a score that
// isn't finite, or pins that contradict each other.
pub fn page_for_finite_likeness(
  candidates: [Candidate<Int>],
  rules: Rules,
  likenesses: Map<(Int, Int), Likeness>,
  after: State<Int>,
) -> Page<Int> {
  claim succeeds
    == (varied.has_distinct_ids(candidates)
      and varied.has_finite_scores(candidates)
      and varied.are_consistent(rules.pins))

  varied.next_page(candidates, rules, (a, b) => likenesses.get((a, b)) else 0.0, after)
}

// A record such as a caller might keep or send.
pub data Kept is Json {
  rules: Rules,
  demotions: List<Demotion>,
  breaches: List<Breach>,
  concessions: List<Concession>,
  missed_pins: List<MissedPin>,
}

// It reads back just as it was, with every bit of each number. So its rules give the same pages.
pub proof fn rules_and_reports_read_back(kept: Kept) {
  claim identical(json.try_decode<Kept>(json.encode(kept)), some(kept))
}

// Several claims of `next_page` say of each position that there are seats for which something
// holds. Only one seating fits the rule there, so they all speak of the same.
pub proof fn seats_are_unique(
  a: Map<Size, Size>,
  b: Map<Size, Size>,
  candidates: [Candidate<Int>],
  pins: [Pin],
  earlier: [Candidate<Int>],
  list_end: Int,
) {
  require varied.are_seats(a, candidates, pins, earlier, list_end),
    varied.are_seats(b, candidates, pins, earlier, list_end)
  claim every position: Size { a.get(position) == b.get(position) }

  seats_agree_from(0, a, b, candidates, pins, earlier, list_end)
}

proof fn seats_agree_from(
  from: Int,
  a: Map<Size, Size>,
  b: Map<Size, Size>,
  candidates: [Candidate<Int>],
  pins: [Pin],
  earlier: [Candidate<Int>],
  list_end: Int,
) {
  require varied.are_seats(a, candidates, pins, earlier, list_end),
    varied.are_seats(b, candidates, pins, earlier, list_end)
  decreases list_end - from
  claim every position: Size { position < from or a.get(position) == b.get(position) }

  if from < list_end {
    seats_agree_from(from + 1, a, b, candidates, pins, earlier, list_end)
  }
}
