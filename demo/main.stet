// A shop's search for "mug", where one seller has most of the best matches.
import varied { Candidate, Page, Pin, Rules, State }

const matches: List<(Text, Text, Text, F64)> = [
  ("white coffee mug", "Acme", "mugs", 0.98),
  ("large white coffee mug", "Acme", "mugs", 0.97),
  ("white coffee mug set", "Acme", "sets", 0.95),
  ("black coffee mug", "Acme", "mugs", 0.93),
  ("plain white coffee mug", "Bell", "mugs", 0.92),
  ("steel travel mug", "Acme", "travel", 0.88),
  ("handmade stoneware mug", "Clay", "mugs", 0.84),
  ("enamel camping mug", "Dune", "travel", 0.80),
  ("espresso cup set", "Bell", "sets", 0.71),
  ("oak mug tree", "Clay", "storage", 0.62),
  ("electric mug warmer", "Dune", "gadgets", 0.55),
  ("gift card", "Shop", "gifts", 0.10),
]

// The share of two titles' words that are in both.
fn shared_words(a: Str, b: Str) -> F64 {
  ours = Set.of(a.words().list())
  theirs = Set.of(b.words().list())
  both = ours.count(word => theirs.has(word))
  F64(both) / F64(ours.size + theirs.size - both)
}

fn print_page(page: Page<Text>) {
  for offset, entry in page.entries {
    groups = entry.groups.map(group => group.1).join(", ")
    Console.print("{page.start + offset}. {entry.id} ({groups}) {entry.score.to_fixed(2)}")
  }

  for demotion in page.demotions {
    reasons = demotion.reasons.map(reason => "{reason}").join("; ")
    Console.print("   demoted: {demotion.id} {reasons}")
  }

  for breach in page.breaches { Console.print("   broken: {breach.limit}, by {breach.id}") }
  Console.print("")
}

fn main() {
  candidates = matches.map(((title, seller, category, score)) => Candidate {
    id: title,
    score,
    item: title,
    groups: [("seller", seller), ("category", category)],
  })

  rules = Rules {
    page_size: 4,
    variety: 0.3,
    limits: [:per_page("seller", 2), :spaced("category", 1)],
    pins: [Pin { position: 5, id: "gift card" }],
  }

  var state = State<Text>.new()
  loop {
    page = varied.next_page(candidates, rules, (a, b) => shared_words(a, b), state)
    print_page(page)
    if page.remaining == 0 { break }
    state = page.next
  }
}
