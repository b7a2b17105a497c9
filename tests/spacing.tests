// What happens when a spacing rule can't be kept.
import random
import varied { Breach, Demotion, Limit, Page, Rules, next_page }
import ./helpers { all_pages, ids, pin, ranked, same_letter, scored, unrelated }

fn breach_positions(page: Page<Text>) -> List<Size> { page.breaches.map(breach => breach.position) }

test "two sellers still alternate when the gap is too wide to keep" {
  rules = Rules { page_size: 8, limits: [:spaced("seller", 2)] }
  page = next_page(ranked("a1 a2 a3 a4 b1 b2 b3 b4"), rules, unrelated)
  expect ids(page) == "a1 b1 a2 b2 a3 b3 a4 b4"
  expect breach_positions(page) == [2, 3, 4, 5, 6, 7]
}

test "repeats are spread out across a page break" {
  spacing = Limit.spaced("seller", 3)
  rules = Rules { page_size: 4, limits: [spacing] }
  candidates = ranked("a1 a2 a3 b1 b2 b3 c1 c2 c3")
  expect all_pages(candidates, rules) == "a1 b1 c1 a2 | b2 c2 a3 b3 | c3"

  first = next_page(candidates, rules, unrelated)
  second = next_page(candidates, rules, unrelated, first.next)
  third = next_page(candidates, rules, unrelated, second.next)
  expect [first, second, third].flat_map(breach_positions) == [3, 4, 5, 6, 7, 8]
  expect second.demotions.has(Demotion {
    id: "a3",
    position: 4,
    reasons: [:would_break(spacing, "a")],
  })
}

test "a pin that's still to come counts as a repeat" {
  rules = Rules { page_size: 6, limits: [:spaced("seller", 2)], pins: [pin(3, "a3")] }
  page = next_page(ranked("a1 a2 a3 b1 b2 b3"), rules, unrelated)
  expect ids(page) == "a1 b1 b2 a3 b3 a2"
  expect breach_positions(page) == [2, 4, 5]
}

test "a cap isn't broken to spread out repeats" {
  (spacing, cap) = (Limit.spaced("seller", 2), Limit.in_total("brand", 1))
  var candidates = ranked("a1 a2 b1 b2")
  for edit candidate in candidates[..2] { candidate.groups.push(("brand", "X")) }
  page = next_page(candidates, Rules { page_size: 4, limits: [spacing, cap] }, unrelated)
  expect ids(page) == "a1 b1 b2 a2"
  expect page.breaches == [
    Breach { position: 2, id: "b2", limit: spacing, group: "b" },
    Breach { position: 3, id: "a2", limit: cap, group: "X" },
  ]
}

test "two distant repeats are better than one neighbor" {
  first = next_page(ranked("a1 b2"), Rules {}, unrelated)
  rules = Rules { page_size: 1, limits: [:spaced("seller", 2), :spaced("category", 2)] }
  expect ids(next_page(ranked("b3 a1x"), rules, unrelated, first.next)) == "a1x"
}

test "an item beyond its own facet's gap isn't a repeat" {
  first = next_page(ranked("a1 b2 c3"), Rules {}, unrelated)
  rules = Rules { page_size: 1, limits: [:spaced("seller", 3), :spaced("category", 1)] }

  // a2 shares a category with b2, which is outside that gap, so its nearest repeat is a1.
  expect ids(next_page(ranked("b4 a2"), rules, unrelated, first.next)) == "a2"
}

test "with plenty from each of several sellers, no gap puts two of one side by side" (seed: Int) {
  var rng = random.new(seed)
  sellers = ["a", "b", "c", "d"][..2 + rng.below(3)]
  candidates = List.filled_by(20 * sellers.size, number => {
    scored("{sellers[number % sellers.size]}{number}", rng.float())
  })

  limits = [Limit.spaced("seller", 1 + rng.below(6))]
  rules = Rules { page_size: 20, variety: rng.float(), limits }
  entries = next_page(candidates, rules, same_letter).entries
  for position in 1..20 {
    expect entries[position].id[0] != entries[position - 1].id[0]
  }
}
