import json
import random
import varied { Candidate, Group, Rules, State, next_page }
import ./helpers { ranked, unrelated }
import ./worlds { nearness, random_candidates, random_rules }

const saved = `[{"id":"a1","score":100,"item":"a1","groups":[["seller","a"],["category","1"]]}]`

test "a state is written as the candidates that were shown" {
  expect json.encode(next_page(ranked("a1 b1"), Rules { page_size: 1 }, unrelated).next) == saved
  expect json.decode<State<Text>>(saved).shown == ranked("a1")
}

test "a state that has been through JSON gives the same next page" (seed: Int) {
  var rng = random.new(seed)
  candidates = random_candidates(edit rng)
  rules = random_rules(edit rng)
  state = next_page(candidates, rules, nearness).next
  direct = next_page(candidates, rules, nearness, state)
  resumed = next_page(candidates, rules, nearness, json.decode<State<Int>>(json.encode(state)))
  expect resumed.entries == direct.entries and resumed.demotions == direct.demotions
}

test "any id, score and groups come back from JSON as they were" (
  id: Text,
  score: F64,
  groups: List<Group>,
) {
  candidates = [Candidate { id, score, item: 7, groups }]
  if not score.is_finite() {
    expect next_page(candidates, Rules {}, nearness) fails :score_not_finite(id)
    return
  }

  state = next_page(candidates, Rules {}, nearness).next
  expect json.decode<State<Int>>(json.encode(state)).shown == candidates
}

test "a state that repeats an id can't be read" {
  entry = `{"id":"a","score":1,"item":"a"}`
  expect json.try_decode<State<Text>>("[{entry}]") is not none
  expect json.try_decode<State<Text>>("[{entry},{entry}]") is none
}
