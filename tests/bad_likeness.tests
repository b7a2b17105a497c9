// A likeness that fails, or that isn't finite, such as the cosine of a vector that's all zeros.
import json
import math
import varied { Candidate, Demotion, Rules, State, next_page }
import ./helpers { ids, pin, ranked }

type Vector = List<F64>

fn cosine(a: Vector, b: Vector) -> F64 { math.dot(a, b) / (math.dot(a, a) * math.dot(b, b)).sqrt() }

fn feed() -> List<Candidate<Vector>> {
  [
    Candidate { id: "a", score: 0.9, item: [1.0, 0.0] },
    Candidate { id: "b", score: 0.8, item: [1.0, 0.0] },
    Candidate { id: "c", score: 0.7, item: [0.0, 1.0] },
    Candidate { id: "ad", score: 0.1, item: [0.0, 0.0] },
  ]
}

fn feed_rules() -> Rules { Rules { page_size: 2, variety: 0.3, pins: [pin(1, "ad")] } }

fn saved_state() -> State<Vector> {
  first = next_page(feed(), feed_rules(), cosine)
  expect first.entries.map(entry => entry.id) == ["a", "ad"]
  json.decode<State<Vector>>(json.encode(first.next))
}

test "a likeness to an earlier page's entry counts as 0 if it isn't finite" {
  var candidates = feed(), rules = feed_rules()
  if each(false, true) {
    candidates.retain(candidate => candidate.id != "ad")
    rules.pins.clear()
  }

  to_ad = each(0.0 / 0.0, F64.infinity(), -F64.infinity())
  page = next_page(candidates, rules, (item, earlier) => {
    if earlier == [0.0, 0.0] { to_ad } else { cosine(item, earlier) }
  }, saved_state())

  expect page.entries.map(entry => entry.id) == ["c", "b"]
  expect page.demotions == [Demotion { id: "b", position: 2, reasons: [:resembles("a", 1.0)] }]
}

test "a feed goes on when its only recent entry has no finite likeness" {
  page = next_page(feed(), Rules { ..feed_rules(), lookback: 1 }, cosine, saved_state())
  expect page.entries.map(entry => entry.id) == ["b", "c"] and page.demotions == []
}

test "a likeness to an entry on the page that's being made is refused if it isn't finite" {
  rules = Rules { ..feed_rules(), page_size: 4 }
  expect next_page(feed(), rules, cosine) fails :likeness_not_finite("b", "ad")
}

test "NaN and both infinities are refused as a likeness to an entry on the same page" {
  bad = each(0.0 / 0.0, F64.infinity(), -F64.infinity())
  rules = Rules { variety: 1.0 }
  expect next_page(ranked("a b"), rules, (_, _) => bad) fails :likeness_not_finite("b", "a")
}

data NoVector { item: Text }

fn always_fails(item: Text, _earlier: Text) -> F64 { fail NoVector { item } }

test "the likeness function's own failure is passed on" {
  rules = Rules { variety: 1.0 }
  expect next_page(ranked("a b"), rules, always_fails) fails NoVector { item: "b" }
}

test "the likeness function's own failure is passed on, even over an earlier page's entry" {
  expect next_page(feed(), feed_rules(), (item, earlier) => {
    if earlier == [0.0, 0.0] { fail NoVector { item: "ad" } }
    cosine(item, earlier)
  }, saved_state()) fails NoVector { item: "ad" }
}

test "the likeness isn't called when variety is off, so it can't fail" {
  expect ids(next_page(ranked("a b"), Rules {}, always_fails)) == "a b"
}
