// Times pages of ordinary and of awkward searches. Each item is a vector of 64 numbers.
import math
import random
import varied { Candidate, Pin, Preference, Rules, State }

type Vector = List<F64>

fn unit_vector(edit rng: random.Rng) -> Vector {
  vector = List.filled_by(64, _ => rng.float() - 0.3)
  length = math.dot(vector, vector).sqrt()
  vector.map(x => x / length)
}

fn search(count: Size, sellers: Int) -> List<Candidate<Vector>> {
  var rng = random.new(1)
  List.filled_by(count, number => Candidate {
    id: "r{number}",
    score: rng.float(),
    item: unit_vector(edit rng),
    groups: [("seller", "s{rng.below(sellers)}"), ("category", "c{rng.below(20)}")],
  })
}

fn time(title: Str, candidates: [Candidate<Vector>], rules: Rules, pages: Int) {
  var state = State<Vector>.new(), comparisons = 0
  start = Clock.monotonic()
  for _ in 0..pages {
    page = varied.next_page(candidates, rules, (a, b) => {
      comparisons += 1
      math.dot(a, b)
    }, state)

    state = page.next
  }

  each = (Clock.monotonic() - start) / pages
  Console.print("{title}: {each} and {comparisons / pages} comparisons a page")
}

fn main() {
  rules = Rules {
    page_size: 20,
    variety: 0.3,
    limits: [:per_page("seller", 2), :spaced("category", 1)],
    pins: [Pin { position: 3, id: "r7" }],
  }

  preferences = rules.limits.map(limit => Preference { limit, price: 0.1 })
  preferred = Rules { ..rules, limits: [], preferences }
  forgetful = Rules { ..preferred, lookback: 20 }

  for count in [1_000, 100_000, 1_000_000] {
    time("{count} candidates", search(count, 50), rules, 5)
    time("{count} from one seller, so that nothing fits", search(count, 1), rules, 5)
    time("{count} with preferences for limits", search(count, 50), preferred, 5)
    time("{count} from one seller, with preferences", search(count, 1), preferred, 5)
    time("{count} with preferences and a lookback", search(count, 50), forgetful, 5)
    time("{count} from one seller, with a lookback too", search(count, 1), forgetful, 5)
  }

  time("10000 candidates, read to the end", search(10_000, 50), rules, 500)
  time("The same with a lookback", search(10_000, 50), Rules { ..rules, lookback: 20 }, 500)
  time("10000 candidates on one page", search(10_000, 50), Rules { ..rules, page_size: 10_000 }, 1)
  time("100000 on one page, in plain order", search(100_000, 50), Rules { page_size: 100_000 }, 1)
}
