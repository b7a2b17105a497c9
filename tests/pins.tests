import varied { Breach, Limit, MissedPin, Rules, next_page }
import ./helpers { all_pages, ids, pin, ranked, unrelated }

test "a pin lifts an item or holds it back, on any page" {
  rules = Rules { page_size: 2, pins: [pin(3, "a"), pin(0, "e")] }
  expect all_pages(ranked("a b c d e"), rules) == "e b | c a | d"
}

test "a kept pin is never reported as missed" {
  rules = Rules { page_size: 1, pins: [pin(0, "b"), pin(1, "a")] }
  first = next_page(ranked("a b"), rules, unrelated)
  expect first.missed_pins.is_empty()
  expect next_page(ranked("a"), rules, unrelated, first.next).missed_pins.is_empty()
}

test "a cap leaves room for a pin further down the page" {
  rules = Rules { page_size: 3, limits: [:per_page("seller", 2)], pins: [pin(2, "a3")] }
  expect all_pages(ranked("a1 a2 a3 b1"), rules) == "a1 b1 a3 | a2"
}

test "a pin on a later page counts toward a cap in total, but not toward this page's" {
  pins = [pin(2, "a2")]
  candidates = ranked("a1 a2 b1 c1")
  expect all_pages(candidates, Rules { page_size: 2, limits: [:in_total("seller", 1)], pins })
    == "b1 c1 | a2 a1"
  expect all_pages(candidates, Rules { page_size: 2, limits: [:per_page("seller", 1)], pins })
    == "a1 b1 | a2 c1"
}

test "spacing leaves room for a pin at the top of the next page" {
  rules = Rules { page_size: 2, limits: [:spaced("seller", 1)], pins: [pin(2, "a2")] }
  expect all_pages(ranked("b1 a1 a2 c1 d1"), rules) == "b1 c1 | a2 d1 | a1"
}

test "pins win over a cap, and the page says so" {
  cap = Limit.per_page("seller", 1)
  page = next_page(
    ranked("a1 a2 b1"),
    Rules { limits: [cap], pins: [pin(0, "a1"), pin(1, "a2")] },
    unrelated,
  )
  expect ids(page) == "a1 a2 b1"
  expect page.breaches == [Breach { position: 1, id: "a2", limit: cap, group: "a" }]
}

test "an item whose pin can be kept isn't brought forward to save a cap" {
  cap = Limit.per_page("seller", 1)
  rules = Rules { page_size: 2, limits: [cap], pins: [pin(2, "b1")] }
  page = next_page(ranked("a1 a2 b1"), rules, unrelated)
  expect ids(page) == "a1 a2"
  expect page.breaches == [Breach { position: 1, id: "a2", limit: cap, group: "a" }]

  second = next_page(ranked("a1 a2 b1"), rules, unrelated, page.next)
  expect ids(second) == "b1" and page.missed_pins.is_empty() and second.missed_pins.is_empty()
}

test "a pin keeps its group's room until all else would break a cap, even a pin past the end" {
  cap = Limit.per_page("seller", 1)
  rules = Rules { limits: [cap], pins: [pin(each(4, 10), "b2")] }
  page = next_page(ranked("a1 a2 b1 c1 b2"), rules, unrelated)
  expect ids(page) == "a1 c1 b1 a2 b2"
  expect page.breaches.map(breach => breach.id) == ["a2", "b2"]
}

test "a seller's pins on later pages don't give this page to another seller" {
  pins = [pin(4, "b3"), pin(5, "b4"), pin(6, "b5"), pin(7, "b6")]
  rules = Rules { page_size: 4, limits: [:in_total("seller", 2)], pins }
  page = next_page(ranked("a1 a2 a3 a4 b1 b2 b3 b4 b5 b6"), rules, unrelated)
  expect ids(page) == "a1 a2 b1 b2" and page.breaches.is_empty()
}

test "an item whose pin was on an earlier page can save a cap like any other" {
  first = next_page(ranked("c1"), Rules {}, unrelated)
  rules = Rules { page_size: 2, limits: [:per_page("seller", 1)], pins: [pin(0, "b1")] }
  page = next_page(ranked("a1 a2 b1"), rules, unrelated, first.next)
  expect ids(page) == "a1 b1" and page.breaches.is_empty()
}

test "a pinned item pushes down what resembles it" {
  rules = Rules { variety: 9.0, pins: [pin(0, "a2")] }
  expect all_pages(ranked("a1 b1 a2"), rules) == "a2 b1 a1"
}

test "a pin for something that isn't a candidate leaves no gap" {
  page = next_page(ranked("a b"), Rules { pins: [pin(0, "gone")] }, unrelated)
  expect ids(page) == "a b"
  expect page.missed_pins == [MissedPin { pin: pin(0, "gone"), cause: :not_a_candidate }]
}

test "pins past the end come last, in their order, and move no other pin" {
  pins = [pin(1 << 56, "a"), pin(3, "b"), pin(4, "c")]
  page = next_page(ranked("a b c d"), Rules { pins }, unrelated)
  expect ids(page) == "d c a b"
  expect page.missed_pins == [
    MissedPin { pin: pin(4, "c"), cause: :too_few_results },
    MissedPin { pin: pin(1 << 56, "a"), cause: :too_few_results },
  ]
}

test "a pin past the end is still kept if more candidates arrive in time" {
  rules = Rules { page_size: 2, pins: [pin(3, "a")] }
  first = next_page(ranked("a b c"), rules, unrelated)
  expect ids(first) == "b c"
  expect ids(next_page(ranked("a b c d e"), rules, unrelated, first.next)) == "d a"
}

test "a pin that's added too late repeats nothing and loses nothing" {
  first = next_page(ranked("a b c d e"), Rules { page_size: 2 }, unrelated)
  second = next_page(
    ranked("a b c d e"),
    Rules { pins: [pin(0, "d"), pin(2, "b")] },
    unrelated,
    first.next,
  )
  expect ids(second) == "c d e"
  expect second.missed_pins == [
    MissedPin { pin: pin(0, "d"), cause: :position_passed },
    MissedPin { pin: pin(2, "b"), cause: :shown_at(1) },
  ]
}

test "pins that contradict each other are refused" {
  candidates = ranked("a b")
  expect next_page(
    candidates,
    Rules { pins: [pin(1, "a"), pin(1, "b")] },
    unrelated,
  ) fails :position_pinned_twice(1)
  expect next_page(
    candidates,
    Rules { pins: [pin(0, "a"), pin(1, "a")] },
    unrelated,
  ) fails :id_pinned_twice("a")
}
