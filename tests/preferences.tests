import varied { Candidate, Price, Reason, Rules, next_page }
import ./helpers { describe, ids, pin, prefer, read_to_end, search, unrelated }

fn describe_all(candidates: [Candidate<Text>], rules: Rules) -> List<Text> {
  read_to_end(candidates, rules, unrelated).flat_map(describe)
}

fn seller_gap_at(price: Price) -> Rules {
  Rules { preferences: [prefer(:spaced("seller", 1), price)] }
}

test "a preference gives way when keeping it would cost more than its price" {
  candidates = search("a1 90, a2 88, a3 86, b1 80, c1 5")
  expect describe_all(candidates, seller_gap_at(10.0)) == [
    "a1 b1 a2 a3 c1",
    "a3 at 3 is over by 1 (a)",
    "a2 from 1 is charged for a seller gap of 1 (a)",
    "a3 from 1 is charged for a seller gap of 1 (a)",
  ]

  // Here a2 ties with b1, and is the more relevant.
  expect describe_all(candidates, seller_gap_at(8.0)) == [
    "a1 a2 b1 a3 c1",
    "a2 at 1 is over by 1 (a)",
    "a3 from 2 is charged for a seller gap of 1 (a)",
  ]

  expect describe_all(candidates, seller_gap_at(0.0))
    == ["a1 a2 a3 b1 c1", "a2 at 1 is over by 1 (a)", "a3 at 2 is over by 1 (a)"]
}

test "a cap charges for each member too many" {
  candidates = search("a1 90, a2 89, a3 88, a4 87, b1 75, b2 62")
  in_total = Rules { page_size: 2, preferences: [prefer(:in_total("seller", 1), 10.0)] }
  expect describe_all(candidates, in_total) == [
    "a1 a2",
    "a2 at 1 is over by 1 (a)",
    "b1 a3",
    "a3 at 3 is over by 2 (a)",
    "a3 from 2 is charged for 1 per seller in total (a)",
    "a4 from 2 is charged for 1 per seller in total (a)",
    "a4 b2",
    "a4 at 4 is over by 3 (a)",
    "b2 at 5 is over by 1 (b)",
  ]

  per_page = Rules { page_size: 2, preferences: [prefer(:per_page("seller", 1), 10.0)] }
  expect describe_all(candidates, per_page) == [
    "a1 a2",
    "a2 at 1 is over by 1 (a)",
    "a3 a4",
    "a4 at 3 is over by 1 (a)",
    "b1 b2",
    "b2 at 5 is over by 1 (b)",
  ]
}

test "spacing charges more for a nearer repeat, even across a page break" {
  rules = Rules { page_size: 3, preferences: [prefer(:spaced("seller", 2), 10.0)] }
  expect describe_all(search("a1 90, a2 89, a3 88, b1 87, b2 86, b3 85"), rules) == [
    "a1 b1 a2",
    "a2 at 2 is over by 1 (a)",
    "a2 from 1 is charged for a seller gap of 2 (a)",
    "a3 from 1 is charged for a seller gap of 2 (a)",
    "b2 a3 b3",
    "b2 at 3 is over by 1 (b)",
    "a3 at 4 is over by 1 (a)",
    "b3 at 5 is over by 1 (b)",
    "a3 from 3 is charged for a seller gap of 2 (a)",
  ]
}

test "a seat that's still to come counts toward the charge, but not toward a concession" {
  candidates = search("a1 90, b1 85, a2 10")
  expect describe_all(candidates, Rules { ..seller_gap_at(10.0), pins: [pin(1, "a2")] }) == [
    "b1 a2 a1",
    "a1 at 2 is over by 1 (a)",
    "a1 from 0 is charged for a seller gap of 1 (a), is behind a pinned item",
  ]

  expect describe_all(candidates, Rules { ..seller_gap_at(2.0), pins: [pin(1, "a2")] })
    == ["a1 a2 b1", "a2 at 1 is over by 1 (a)", "b1 from 1 is behind a pinned item"]
}

test "limits come first, whatever the price" {
  var candidates = search("a1 90, a2 80, b1 70")
  for at in [0, 2] { candidates[at].groups.push(("brand", "X")) }
  rules = Rules { ..seller_gap_at(1000.0), page_size: 2, limits: [:per_page("brand", 1)] }
  expect describe_all(candidates, rules) == ["a1 a2", "a2 at 1 is over by 1 (a)", "b1"]
}

test "no item that's pinned past the end comes forward for a preference" {
  candidates = search("a1 90, a2 80, b1 70")
  preferences = [prefer(:per_page("seller", 1), 1000.0)]
  rules = Rules { page_size: 2, preferences, pins: [pin(10, "b1")] }
  expect describe_all(candidates, rules) == ["a1 a2", "a2 at 1 is over by 1 (a)", "b1"]
  expect next_page(candidates, rules, unrelated).missed_pins.map(missed => missed.cause)
    == [:too_few_results]
}

fn half_for_one_seller(a: Text, b: Text) -> F64 {
  if a[0] == b[0] { 0.5 } else { 0.0 }
}

test "a charge and a resemblance add up, and both are reasons" {
  candidates = search("a1 90, a2 85, b1 75")
  page = next_page(candidates, Rules { ..seller_gap_at(6.0), variety: 12.0 }, half_for_one_seller)
  expect describe(page)
    == ["a1 b1 a2", "a2 from 1 is charged for a seller gap of 1 (a), resembles a1 (0.50)"]
  only_one = each(Rules { variety: 12.0 }, seller_gap_at(6.0))
  expect ids(next_page(candidates, only_one, half_for_one_seller)) == "a1 a2 b1"
}

test "each different group charges, and so does each preference" {
  var candidates = search("a1 90, a2 85, b1 75, c1 65")
  for at in [0, 1] {
    candidates[at].groups.append([("tag", "x"), ("tag", "y"), ("tag", "y")])
  }

  var rules = Rules { preferences: [prefer(:per_page("tag", 1), 4.0)] }
  expect describe_all(candidates, rules)
    == ["a1 a2 b1 c1", "a2 at 1 is over by 1 (x)", "a2 at 1 is over by 1 (y)"]

  rules.preferences.push(prefer(:spaced("seller", 1), 4.0))
  expect describe_all(candidates, rules) == [
    "a1 b1 a2 c1",
    "a2 at 2 is over by 1 (x)",
    "a2 at 2 is over by 1 (y)",
    "a2 from 1 is charged for 1 per tag on a page (x), is charged for 1 per tag on a page (y), "
      + "is charged for a seller gap of 1 (a)",
  ]
}

test "a preference that's given twice charges twice, and is one reason" {
  once = seller_gap_at(6.0)
  twice = Rules { preferences: once.preferences + once.preferences }
  candidates = search("a1 90, a2 85, b1 75")
  expect ids(next_page(candidates, once, unrelated)) == "a1 a2 b1"
  expect describe_all(candidates, twice)
    == ["a1 b1 a2", "a2 from 1 is charged for a seller gap of 1 (a)"]
}

test "a reason carries its preference, and a price of 0 is never one" {
  priced = prefer(:spaced("seller", 1), 10.0)
  rules = Rules { variety: 9.0, preferences: [prefer(:in_total("seller", 1), 0.0), priced] }
  page = next_page(search("a1 90, a2 88, b1 80"), rules, unrelated)
  expect page.demotions.flat_map(demotion => demotion.reasons) == [Reason.charged_for(priced, "a")]
}

test "a position that's lost to a limit gives no charge as a reason" {
  rules = Rules { ..seller_gap_at(10.0), limits: [:spaced("seller", 1)] }
  expect describe_all(search("a1 90, a2 88, b1 80"), rules)
    == ["a1 b1 a2", "a2 from 1 would break a seller gap of 1 (a)"]
}

test "when nothing fits, repeats are spread out first, and then worth decides" {
  rules = Rules {
    limits: [:spaced("seller", 2)],
    preferences: [prefer(:in_total("category", 1), 1000.0)],
    pins: [pin(0, "a1"), pin(1, "b2")],
  }

  expect ids(next_page(search("a1 9, b2 8, b3 7, a2 6"), rules, unrelated)) == "a1 b2 a2 b3"
  expect ids(next_page(search("a1 9, b2 8, a2 7, a3 6"), rules, unrelated)) == "a1 b2 a3 a2"
}

test "the order of a candidate's groups doesn't break a tie" {
  var candidates = search("a 9, b 8, c 7, d 0, e 0")
  x = ("tag", "x")
  y = ("tag", "y")
  z = ("tag", "z")
  candidates[0].groups = [x]
  candidates[1].groups = [y]
  candidates[2].groups = [z]

  // As floats, 0.1 + 0.2 + 0.3 is more than 0.3 + 0.2 + 0.1.
  candidates[3].groups = [x, y, z]
  candidates[4].groups = [z, y, x]
  rules = Rules { preferences: [prefer(:spaced("tag", 3), 0.1)] }
  expect ids(next_page(candidates, rules, unrelated)) == "a b c d e"
}

test "rounding can part a tie between worths that are equal on paper" {
  expect describe_all(search("a1 1, a2 0.3, b1 0.2"), seller_gap_at(0.1))
    == ["a1 b1 a2", "a2 from 1 is charged for a seller gap of 1 (a)"]
  expect describe_all(search("a1 1, a2 0.4, b1 0.3"), seller_gap_at(0.1))
    == ["a1 a2 b1", "a2 at 1 is over by 1 (a)"]
}

test "a charge that overflows loses nothing" {
  var candidates = search("a1 3, a2 2, a3 1, b1 0")
  for at in 0..3 {
    candidates[at].groups.append(List.filled_by(200, n => ("seller", "s{n}")))
  }

  price = each(1.0, F64.max_value())
  rules = Rules { preferences: [prefer(:spaced("seller", 1 << 56), price)] }
  page = next_page(candidates, rules, unrelated)
  expect ids(page) == "a1 b1 a2 a3" and page.concessions.last()?.amount == 1 << 56
}

test "a price is finite and not negative" {
  expect Price.of(each(-1.0, F64.infinity(), 0.0 / 0.0)) is none
}

test "the price in the README gives up 0.1 of score, but not 0.2" {
  preferences = [prefer(:spaced("category", 1), 0.15)]
  rules = Rules { limits: [:per_page("seller", 3)], preferences }
  expect ids(next_page(search("a1 0.9, b1 0.8, c2 0.7"), rules, unrelated)) == "a1 c2 b1"
  expect ids(next_page(search("a1 0.9, b1 0.8, c2 0.6"), rules, unrelated)) == "a1 b1 c2"
}
