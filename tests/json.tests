// A caller's own records, which hold the rules and a page's reports.
import json { Json }
import random
import varied { Breach, Concession, Demotion, MissedPin, Page, Problem, Reason, Rules, next_page }
import ./helpers { expect_same, ids, pin, prefer, same_letter, search }
import ./worlds { nearness, random_candidates, random_rules }

data Listing is Json { rules: Rules }

data Reports is Json {
  demotions: List<Demotion>,
  breaches: List<Breach>,
  concessions: List<Concession>,
  missed_pins: List<MissedPin>,
}

fn shop_rules() -> Rules {
  Rules {
    page_size: 2,
    limits: [:per_page("seller", 1)],
    preferences: [prefer(:spaced("seller", 1), 0.1)],
    pins: [pin(9, "z")],
    lookback: 3,
  }
}

test "the rules are written as their parts, and read back equal" {
  written = json.encode(Listing { rules: shop_rules() })
  expect written
    == `{"rules":{"page_size":2,"variety":0,"limits":[{"per_page":["seller",1]}],`
      + `"preferences":[{"limit":{"spaced":["seller",1]},"price":0.1}],`
      + `"pins":[{"position":9,"id":"z"}],"lookback":3}}`
  expect json.decode<Listing>(written).rules == shop_rules()
}

test "a page's reports are written as their parts, and read back equal" {
  rules = json.decode<Listing>(json.encode(Listing { rules: shop_rules() })).rules
  page = next_page(search("a1 3, a2 2, b1 1"), rules, same_letter)
  expect ids(page) == "a1 b1"

  reports = Reports {
    demotions: page.demotions,
    breaches: page.breaches,
    concessions: page.concessions,
    missed_pins: page.missed_pins,
  }

  written = json.encode(reports)
  expect written
    == `{"demotions":[{"id":"a2","position":1,`
      + `"reasons":[{"would_break":[{"per_page":["seller",1]},"a"]}]}],`
      + `"breaches":[],"concessions":[],`
      + `"missed_pins":[{"pin":{"position":9,"id":"z"},"cause":"not_a_candidate"}]}`
  expect json.decode<Reports>(written) == reports
}

test "each kind of report has the form that README.md shows" {
  preference = prefer(:spaced("seller", 1), 0.1)
  reasons: List<Reason> = [
    :resembles("a1", 0.004),
    :charged_for(preference, "a"),
    :pinned_at(9),
    :behind_pin,
  ]
  expect json.encode(reasons)
    == `[{"resembles":["a1",0.004]},`
      + `{"charged_for":[{"limit":{"spaced":["seller",1]},"price":0.1},"a"]},`
      + `{"pinned_at":9},"behind_pin"]`
  expect json.encode(Breach { position: 2, id: "a2", limit: :in_total("seller", 1), group: "a" })
    == `{"position":2,"id":"a2","limit":{"in_total":["seller",1]},"group":"a"}`
  expect json.encode(Concession { position: 1, id: "a2", preference, group: "a", amount: 1 })
    == `{"position":1,"id":"a2","preference":{"limit":{"spaced":["seller",1]},"price":0.1},`
      + `"group":"a","amount":1}`
  expect json.encode(MissedPin { pin: pin(9, "z"), cause: :shown_at(4) })
    == `{"pin":{"position":9,"id":"z"},"cause":{"shown_at":4}}`
  expect json.encode(Problem.likeness_not_finite("b", "ad")) == `{"likeness_not_finite":["b","ad"]}`
}

test "a pin that came too late, and one past the end, are written with their causes" {
  candidates = search("a1 3, b1 2, c1 1")
  first = next_page(candidates, Rules { page_size: 1 }, same_letter)
  rules = Rules { page_size: 1, pins: [pin(0, "b1"), pin(9, "c1")] }
  second = next_page(candidates, rules, same_letter, first.next)
  expect ids(first) == "a1" and ids(second) == "b1"
  expect json.encode(second.missed_pins)
    == `[{"pin":{"position":0,"id":"b1"},"cause":"position_passed"},`
      + `{"pin":{"position":9,"id":"c1"},"cause":"too_few_results"}]`
}

test "pins that clash are read without complaint, and the call is then refused" {
  rules = json.decode<Rules>(`{"pins":[{"position":1,"id":"a1"},{"position":1,"id":"b1"}]}`)
  problem = Problem.position_pinned_twice(1)
  expect next_page(search("a1 3, b1 2, c1 1"), rules, same_letter) fails :position_pinned_twice(1)
  expect "{problem}" == "two pins have the position 1"
  expect json.encode(problem) == `{"position_pinned_twice":1}`
}

test "a field that's left out takes its default, and a strict reader refuses a misspelled one" {
  expect json.decode_strict<Rules>(`{"page_size":5}`) == Rules { page_size: 5 }
  expect json.decode_strict<Rules>(`{"pagesize":5}`) fails json.Error { .. }
}

test "a number that the rules don't allow is refused when it's read" {
  (good, bad) = each(
    (`"page_size":2`, `"page_size":0`),
    (`"page_size":2`, `"page_size":2.5`),
    (`"variety":0`, `"variety":-1`),
    (`"variety":0`, `"variety":"NaN"`),
    (`"variety":0`, `"variety":1e999`),
    (`"price":0.1`, `"price":-0.1`),
    (`"price":0.1`, `"price":"Infinity"`),
    (`"per_page":["seller",1]`, `"per_page":["seller",-1]`),
    (`"per_page":["seller",1]`, `"in_total":["seller",-1]`),
    (`"spaced":["seller",1]`, `"spaced":["seller",-1]`),
    (`"position":9`, `"position":-1`),
    (`"position":9`, `"position":9000000000000000000`),
    (`"lookback":3`, `"lookback":-1`),
  )

  written = json.encode(Listing { rules: shop_rules() })
  expect json.decode<Listing>(written.replace(good, bad)) fails json.Error { .. }
}

fn read_back<T: Json + Owned>(value: T) -> T { json.decode<T>(json.encode(value)) }

// All that a call takes or gives.
data Call is Json { rules: Rules, page: Page<Int>, problem: Problem }

test "rules that have been through JSON give the same page, which reads back too" (
  seed: Int,
  problem: Problem,
) {
  var rng = random.new(seed)
  candidates = random_candidates(edit rng)
  var rules = random_rules(edit rng)

  // These numbers need all of their digits.
  rules.variety *= rng.float()
  for edit preference in rules.preferences { preference.price *= rng.float() }
  likeness = rng.float()

  page = next_page(candidates, rules, (a, b) => likeness * nearness(a, b))
  back = read_back(Call { rules, page, problem })
  expect back.rules == rules and back.problem == problem
  again = next_page(candidates, back.rules, (a, b) => likeness * nearness(a, b))
  for other in [back.page, again] {
    expect_same(other, page)
    expect other.next.shown == page.next.shown
  }

  // Each report can be written alone too.
  expect read_back(page.demotions) == page.demotions and read_back(page.breaches) == page.breaches
  expect read_back(page.concessions) == page.concessions
  expect read_back(page.missed_pins) == page.missed_pins
}

test "any rules can be written alone" (rules: Rules) { expect read_back(rules) == rules }
