import json
import varied { Limit, Rules, State, next_page }
import ./helpers { all_pages, describe, ids, pin, prefer, ranked, same_letter, search }

fn one_page(listing: Str, rules: Rules, lookback: Size?) -> List<Text> {
  describe(next_page(search(listing), Rules { ..rules, lookback }, same_letter))
}

fn varied_within(lookback: Size?) -> List<Text> {
  one_page("a1 90, a2 88, b1 80, c1 75, d1 72", Rules { variety: 20.0 }, lookback)
}

test "a candidate only resembles recent entries" {
  demotion = "a2 from 1 resembles a1 (1.00)"
  expect varied_within(none) == ["a1 b1 c1 d1 a2", demotion]
  expect varied_within(1 << 56) == ["a1 b1 c1 d1 a2", demotion]
  expect varied_within(3) == ["a1 b1 c1 d1 a2", demotion]
  expect varied_within(2) == ["a1 b1 c1 a2 d1", demotion]
  expect varied_within(1) == ["a1 b1 a2 c1 d1", demotion]
  expect varied_within(0) == ["a1 a2 b1 c1 d1"]
}

test "a longer lookback brings older entries back, from a state that was saved" {
  rules = Rules { page_size: 3, variety: 20.0 }
  first = next_page(search("a1 90, b1 80, c1 70"), Rules { ..rules, lookback: 1 }, same_letter)
  expect ids(first) == "a1 b1 c1"

  state = json.decode<State<Text>>(json.encode(first.next))
  later = search("c2 90, a2 85, d1 80")
  expect ids(next_page(later, Rules { ..rules, lookback: 2 }, same_letter, state)) == "a2 d1 c2"
  expect ids(next_page(later, Rules { ..rules, lookback: 3 }, same_letter, state)) == "d1 a2 c2"
  expect ids(next_page(later, rules, same_letter, state)) == "d1 c2 a2"
}

test "a demotion names an entry that was recent where the candidate lost" {
  expect one_page("a1 90, a2 89, a3 70, b1 60", Rules { variety: 20.0 }, 1)
    == ["a1 a2 b1 a3", "a3 from 2 resembles a2 (1.00)"]
}

// Only x is like anything: it's the same as a, and has this likeness to b.
fn likeness_of_x(item: Text, earlier: Text, to_b: F64) -> F64 {
  if item != "x" { return 0.0 }
  if earlier == "a" { 1.0 } else if earlier == "b" { to_b } else { 0.0 }
}

test "once the closest entry is forgotten, the next closest counts in full" {
  to_b = each(0.5, 1.0)
  rules = Rules { variety: 20.0, lookback: 2 }
  page =
    next_page(ranked("a x b c d e"), rules, (item, earlier) => likeness_of_x(item, earlier, to_b))
  expect describe(page) == ["a b c d x e", "x from 1 resembles b ({to_b.to_fixed(2)})"]
}

test "a pinned entry is recent like any other, and pushes older ones out" {
  rules = Rules { variety: 20.0, pins: [pin(1, "b1")] }
  expect one_page("a1 90, b2 89, a2 88, c1 80, b1 10", rules, 1)[0] == "a1 b1 a2 b2 c1"
}

test "the likeness is never asked about a forgotten entry" {
  rules = Rules { page_size: 3, variety: 20.0, lookback: 1 }
  first = next_page(ranked("a b c"), rules, same_letter)
  var pairs = List<Text>()
  _ = next_page(ranked("d e"), rules, (item, earlier) => {
    pairs.push("{item}-{earlier}")
    0.0
  }, first.next)

  expect pairs == ["d-c", "e-d"]
}

test "when likenesses tie, forgetting an entry doesn't mean comparing all the others again" {
  // The charge for its own seller keeps x waiting to the end.
  var candidates = ranked("x a b c d e f g h i j k l")
  for edit candidate in candidates[1..] { candidate.groups.clear() }
  rules = Rules {
    page_size: 13,
    variety: 1.0,
    preferences: [prefer(:in_total("seller", 0), 50.0)],
    lookback: 5,
  }

  var times = Map<(Text, Text), Int>()
  page = next_page(candidates, rules, (item, earlier) => {
    times.increment((item, earlier))
    0.5
  })

  expect ids(page) == "a b c d e f g h i j k l x"
  expect times.all((_, count) => count <= 2)
}

test "a forgotten item isn't shown again" {
  expect all_pages(ranked("a1 a2 b1"), Rules { page_size: 1, lookback: 0 }) == "a1 | a2 | b1"
}

test "a limit still counts forgotten entries, and its breach is reported" {
  limit: Limit = each(:per_page("seller", 1), :in_total("seller", 1), :spaced("seller", 3))
  expect one_page("a1 90, a2 89, b1 80, c1 70", Rules { limits: [limit] }, each(0, 1))
    == ["a1 b1 c1 a2", "a2 from 1 would break {limit} (a)", "a2 breaks {limit}"]
}

test "a preference in total only counts recent entries" {
  listing = "a1 90, a2 89, a3 88, b1 85, c1 84, d1 83, e1 82, f1 81"
  rules = Rules { preferences: [prefer(:in_total("seller", 1), 10.0)] }
  expect one_page(listing, rules, 2) == [
    "a1 b1 c1 a2 d1 e1 a3 f1",
    "a2 from 1 is charged for 1 per seller in total (a)",
    "a3 from 1 is charged for 1 per seller in total (a)",
  ]

  expect one_page(listing, rules, none) == [
    "a1 b1 c1 d1 e1 f1 a2 a3",
    "a2 at 6 is over by 1 (a)",
    "a3 at 7 is over by 2 (a)",
    "a2 from 1 is charged for 1 per seller in total (a)",
    "a3 from 1 is charged for 1 per seller in total (a)",
  ]
}

test "a preference per page forgets entries of its own page" {
  rules = Rules { preferences: [prefer(:per_page("seller", 1), 0.0)] }
  expect one_page("a1 90, a2 89, a3 88, b1 87, a4 86", rules, 1)
    == ["a1 a2 a3 b1 a4", "a2 at 1 is over by 1 (a)", "a3 at 2 is over by 1 (a)"]
}

test "a recent entry on the page before counts in total, but not per page" {
  state = next_page(ranked("a1 a2"), Rules {}, same_letter).next
  per_page = Rules { preferences: [prefer(:per_page("seller", 1), 0.0)], lookback: 1 }
  in_total = Rules { preferences: [prefer(:in_total("seller", 1), 0.0)], lookback: 1 }
  expect describe(next_page(ranked("a3"), per_page, same_letter, state)) == ["a3"]
  expect describe(next_page(ranked("a3"), in_total, same_letter, state))
    == ["a3", "a3 at 2 is over by 1 (a)"]
}

test "a preferred gap reaches no farther back than the lookback" {
  listing = "a1 90, a2 89, b1 85, c1 84"
  rules = Rules { preferences: [prefer(:spaced("seller", 3), 3.0)] }
  demotion = "a2 from 1 is charged for a seller gap of 3 (a)"
  expect one_page(listing, rules, 1) == ["a1 b1 a2 c1", demotion]
  expect one_page(listing, rules, none) == ["a1 b1 c1 a2", "a2 at 3 is over by 1 (a)", demotion]

  // A recent neighbor still costs all 9, and a tie goes to the more relevant.
  expect one_page("a1 90, a2 89, b1 80.5", rules, 1)[0] == "a1 b1 a2"
  expect one_page("a1 90, a2 89, b1 80", rules, 1) == ["a1 a2 b1", "a2 at 1 is over by 3 (a)"]
}

test "a seat that's still to come counts toward a preference, however short the lookback" {
  rules = Rules { preferences: [prefer(:in_total("seller", 1), 10.0)], pins: [pin(2, "a2")] }
  expect one_page("a1 90, b1 85, c1 84, d1 83, e1 82, a2 10", rules, 1) == [
    "b1 c1 a2 d1 a1 e1",
    "a1 from 0 is charged for 1 per seller in total (a), is behind a pinned item",
    "d1 from 2 is behind a pinned item",
    "e1 from 2 is behind a pinned item",
  ]
}

test "a seat within a preferred gap counts, though a forgotten entry is nearer" {
  rules = Rules {
    preferences: [prefer(:spaced("seller", 2), 5.0)],
    pins: [pin(0, "a1"), pin(3, "a3")],
  }

  expect one_page("a1 90, a2 89, b1 85, a3 10", rules, 0)[0] == "a1 b1 a2 a3"
  expect one_page("a1 90, a2 89, b1 84, a3 10", rules, 0)[0] == "a1 a2 b1 a3"
}

test "a preferred cap of 0 is conceded even with nothing recent" {
  rules = Rules { preferences: [prefer(:in_total("seller", 0), 1.0)] }
  expect one_page("a1 90, a2 89", rules, 0)
    == ["a1 a2", "a1 at 0 is over by 1 (a)", "a2 at 1 is over by 1 (a)"]
}
