// When an item that's pinned past the end of the list comes forward to save a cap.
import varied { Breach, Demotion, Limit, MissedPin, Rules, next_page }
import ./helpers { all_pages, ids, pin, ranked, unrelated }

const cap = Limit.per_page("seller", 1)

test "a cap isn't broken for a pin that can't be kept" {
  rules = Rules { page_size: 2, limits: [cap], pins: [pin(10, "b1")] }
  first = next_page(ranked("a1 a2 b1"), rules, unrelated)
  expect ids(first) == "a1 b1" and first.breaches.is_empty()
  expect first.missed_pins == [MissedPin { pin: pin(10, "b1"), cause: :too_few_results }]
  expect first.demotions == [Demotion { id: "a2", position: 1, reasons: [:would_break(cap, "a")] }]

  second = next_page(ranked("a1 a2 b1"), rules, unrelated, first.next)
  expect ids(second) == "a2"
  expect second.missed_pins == [MissedPin { pin: pin(10, "b1"), cause: :shown_at(1) }]
}

test "of several pins past the end that could save a cap, the lowest comes forward" {
  rules = Rules { page_size: 2, limits: [cap], pins: [pin(11, "c1"), pin(10, "b1")] }
  first = next_page(ranked("a1 a2 c1 b1"), rules, unrelated)
  expect ids(first) == "a1 b1" and first.breaches.is_empty()
  expect first.demotions == [
    Demotion { id: "a2", position: 1, reasons: [:would_break(cap, "a")] },
    Demotion { id: "c1", position: 1, reasons: [:pinned_at(11)] },
  ]

  second = next_page(ranked("a1 a2 c1 b1"), rules, unrelated, first.next)
  expect ids(second) == "a2 c1" and second.breaches.is_empty()
}

test "one item that's pinned past the end can take the seat of another that would break a cap" {
  rules = Rules { page_size: 2, limits: [cap], pins: [pin(10, "a2"), pin(11, "b1")] }
  first = next_page(ranked("a1 a2 b1"), rules, unrelated)
  expect ids(first) == "a1 b1" and first.breaches.is_empty()

  second = next_page(ranked("a1 a2 b1"), rules, unrelated, first.next)
  expect ids(second) == "a2" and second.breaches.is_empty()
}

test "nothing comes forward while an item that isn't held keeps the caps" {
  rules = Rules { page_size: 2, limits: [cap], pins: [pin(10, "b1")] }
  expect all_pages(ranked("b1 a1 a2 c1"), rules) == "a1 c1 | a2 b1"
}

test "nothing comes forward just to save spacing" {
  spacing = Limit.spaced("seller", 1)
  rules = Rules { page_size: 3, limits: [spacing], pins: [pin(10, "b1")] }
  page = next_page(ranked("a1 a2 b1"), rules, unrelated)
  expect ids(page) == "a1 a2 b1"
  expect page.breaches == [Breach { position: 1, id: "a2", limit: spacing, group: "a" }]
}

test "nothing takes the position of a pin that can be kept, even to save a cap" {
  rules = Rules { page_size: 2, limits: [cap], pins: [pin(1, "a2"), pin(10, "b1")] }
  expect all_pages(ranked("a1 a2 b1"), rules) == "a1 a2 | b1"
}

test "pins past the end that don't come forward still come as late as they can, in their order" {
  pins = [pin(10, "a3"), pin(11, "b1"), pin(12, "a4"), pin(4, "a5")]
  expect all_pages(ranked("a1 a2 a3 a4 a5 b1"), Rules { limits: [cap], pins })
    == "a1 b1 a2 a3 a5 a4"
}

test "others leave room for a held item at the seat that it has moved to" {
  pins = [pin(10, "a3z"), pin(11, "b9")]
  rules = Rules { limits: [cap, :spaced("category", 1)], pins }

  // Once b9 has come forward, a3z's seat is 4 and not 3, so a3 fits at 2.
  expect all_pages(ranked("a1 a3 a2 a3z b9"), rules) == "a1 b9 a3 a2 a3z"
}

test "an item that was held back and then came forward still has its pin as the reason" {
  rules = Rules { page_size: 2, limits: [cap], pins: [pin(10, "b1")] }
  page = next_page(ranked("b1 a1 a2"), rules, unrelated)
  expect ids(page) == "a1 b1"
  expect page.demotions == [Demotion { id: "b1", position: 0, reasons: [:pinned_at(10)] }]
}

test "an item that came forward is used up, even if a later call has enough results for its pin" {
  rules = Rules { page_size: 2, limits: [cap], pins: [pin(3, "b1")] }
  first = next_page(ranked("a1 a2 b1"), rules, unrelated)
  second = next_page(ranked("a1 a2 b1 c1 d1"), rules, unrelated, first.next)
  expect ids(second) == "a2 c1"
  expect second.missed_pins == [MissedPin { pin: pin(3, "b1"), cause: :shown_at(1) }]
}
