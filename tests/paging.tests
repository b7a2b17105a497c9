import varied { Problem, Rules, next_page }
import ./helpers { ids, ranked, scored, unrelated }

test "the order is plain relevance, and ties stay as they were given" {
  candidates = [scored("a", -2.0), scored("b", -0.0), scored("c", 7.5), scored("d", 0.0)]
  expect ids(next_page(candidates, Rules {}, unrelated)) == "c b d a"
}

test "each page goes on from the last, until nothing remains" {
  candidates = ranked("a b c d e")
  rules = Rules { page_size: 3 }
  first = next_page(candidates, rules, unrelated)
  expect ids(first) == "a b c" and first.start == 0 and first.remaining == 2
  second = next_page(candidates, rules, unrelated, first.next)
  expect ids(second) == "d e" and second.start == 3 and second.remaining == 0
  third = next_page(candidates, rules, unrelated, second.next)
  expect ids(third) == "" and third.start == 5 and third.remaining == 0
}

test "nothing is repeated or skipped when the results change between pages" {
  rules = Rules { page_size: 2 }
  first = next_page(ranked("a b c d"), rules, unrelated)
  expect ids(next_page(ranked("new b d a c"), rules, unrelated, first.next)) == "new d"
}

test "no candidates make an empty page" {
  expect ids(next_page(ranked(""), Rules {}, unrelated)) == ""
}

test "a page can be as large as an Int" {
  first = next_page(ranked("a b c"), Rules { page_size: 1 }, unrelated)
  expect ids(
    next_page(ranked("a b c"), Rules { page_size: Int.max_value() }, unrelated, first.next)
  ) == "b c"
}

test "a repeated id is refused" {
  expect next_page(ranked("a b a"), Rules {}, unrelated) fails :duplicate_id("a")
}

test "a score that isn't finite is refused" {
  score = each(0.0 / 0.0, F64.infinity(), -F64.infinity())
  expect next_page(
    [scored("a", 1.0), scored("b", score)],
    Rules {},
    unrelated,
  ) fails :score_not_finite("b")
}

fn message(problem: Problem) -> Text { "{problem}" }

test message {
  :duplicate_id("a")             => "two candidates have the id a"
  :score_not_finite("a")         => "the score of a isn't finite"
  :likeness_not_finite("a", "b") => "the likeness of a to b isn't finite"
  :position_pinned_twice(3)      => "two pins have the position 3"
  :id_pinned_twice("a")          => "two pins have the id a"
}
