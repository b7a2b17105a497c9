// Puts a million candidates on one page, as a caller does to reorder a whole list. That's timed
// against a short page of the same candidates, so that the machine's speed doesn't matter.
import random
import varied { Candidate, PageSize, Pin, Preference, Rules }

const count = 1_000_000

// A long page takes about twice as long. If each pick's cost grew with the list, it would be over
// a hundred times.
const most_slowdown = 20

fn time_page(candidates: [Candidate<Int>], rules: Rules, page_size: PageSize) -> Duration {
  sized = Rules { ..rules, page_size }
  start = Clock.monotonic()
  page = varied.next_page(candidates, sized, (_, _) => 0.0)
  if page.entries.size != page_size { panic("the page isn't full") }
  Clock.monotonic() - start
}

fn main() -> u8 {
  var rng = random.new(1)
  candidates = List.filled_by(count, number => Candidate {
    id: "r{number}",
    score: rng.float(),
    item: number,
    groups: [("seller", "s{rng.below(1000)}")],
  })

  // None of these passes over more than a few candidates at most positions.
  cases = [
    ("plain", Rules {}),
    ("spaced", Rules { limits: [:spaced("seller", 1)] }),
    ("under a cap", Rules { limits: [:in_total("seller", 2000)] }),
    (
      "with a preference",
      Rules { preferences: [Preference { limit: :spaced("seller", 1), price: 0.1 }] },
    ),
    (
      "with a lookback",
      Rules {
        variety: 0.3,
        preferences: [Preference { limit: :in_total("seller", 1), price: 0.1 }],
        lookback: 20,
      },
    ),
    ("pinned", Rules { pins: [Pin { position: 0, id: "r1" }, Pin { position: count, id: "r2" }] }),
  ]

  for (title, rules) in cases {
    short = time_page(candidates, rules, 20)
    long = time_page(candidates, rules, count)
    Console.print("{title}: {short} for a short page, and {long} for a long one")
    if long > short * most_slowdown { return 1 }
  }

  0
}
