// Puts a whole list on one page, as a caller does to reorder it. That's timed against a short page
// of the same candidates, so that the machine's speed doesn't matter.
import random
import varied { Breach, Candidate, Demotion, Limit, Page, Pin, Preference, Reason, Rules }

const count = 1_000_000

// A long page takes a few times as long. If each pick's cost grew with the list, or with all that
// have been held back, it would be over a hundred times.
const most_slowdown = 20

data Untrue { what: Text }

fn check(holds: Bool, what: Str) {
  if not holds { fail Untrue { what } }
}

fn long_page(title: Str, candidates: [Candidate<Int>], rules: Rules) -> Page<Int> {
  start = Clock.monotonic()
  _ = varied.next_page(candidates, Rules { ..rules, page_size: 20 }, (_, _) => 0.0)
  middle = Clock.monotonic()
  page = varied.next_page(candidates, Rules { ..rules, page_size: count }, (_, _) => 0.0)
  (short, long) = (middle - start, Clock.monotonic() - middle)
  Console.print("{title}: {short} for a short page, and {long} for a long one")
  check(page.entries.size == candidates.size, "the page is full")
  check(long <= short * most_slowdown, "the long page is quick")
  page
}

// None of these passes over more than a few candidates at most positions.
fn time_mild_rules() {
  var rng = random.new(1)
  candidates = List.filled_by(count, number => Candidate {
    id: "r{number}",
    score: rng.float(),
    item: number,
    groups: [("seller", "s{rng.below(1000)}")],
  })

  cases = [
    ("plain", Rules {}),
    ("spaced", Rules { limits: [:spaced("seller", 1)] }),
    ("under a cap", Rules { limits: [:in_total("seller", 2000)] }),
    (
      "with a preference",
      Rules { preferences: [Preference { limit: :spaced("seller", 1), price: 0.1 }] },
    ),
    (
      "with a lookback",
      Rules {
        variety: 0.3,
        preferences: [Preference { limit: :in_total("seller", 1), price: 0.1 }],
        lookback: 20,
      },
    ),
    ("pinned", Rules { pins: [Pin { position: 0, id: "r1" }, Pin { position: count, id: "r2" }] }),
  ]

  for (title, rules) in cases { _ = long_page(title, candidates, rules) }
}

fn time_big_seller(limit: Limit) {
  candidates = List.filled_by(count, number => Candidate {
    id: "r{number}",
    score: 1.0 - F64(number) / F64(count),
    item: number,
    groups: [("seller", if number % 100 == 0 { "big" } else { "s{number}" })],
  })

  page = long_page("1 in 100 over {limit}", candidates, Rules { limits: [limit] })
  numbers = List.filled_by(count, number => number)
  fitting = numbers.filter(number => number % 100 != 0 or number < 200)
  over = numbers.filter(number => number % 100 == 0 and number >= 200)
  check(page.entries.map(entry => entry.item) == fitting + over, "those over the cap come last")
  check(page.breaches.size == 9_998 and page.demotions.size == 9_998, "only they are reported")
  for at, number in over {
    id = "r{number}"
    breach = Breach { position: 990_002 + at, id, limit, group: "big" }
    demotion = Demotion { id, position: number - at, reasons: [:would_break(limit, "big")] }
    check(page.breaches[at] == breach and page.demotions[at] == demotion, "{id} is reported")
  }
}

fn time_many_pins() {
  var candidates = List.filled_by(count, number => Candidate {
    id: "r{number}",
    score: F64(-number),
    item: number,
  })

  pins = List.filled_by(10_000, k => Pin { position: 100 * k, id: "r{999_999 - k}" })
  page = long_page("10,000 pins", candidates, Rules { pins })
  check(
    [0, 1, 2, 100, 999_999].map(at => page.entries[at].item) == [999_999, 0, 1, 999_998, 989_999],
    "the others fill in around the pins",
  )

  check(page.missed_pins.is_empty() and page.demotions.size == 999_999, "just the last is ahead")
  for number, demotion in page.demotions {
    reason: Reason = if number < 990_000 {
      :behind_pin
    } else {
      :pinned_at(100 * (999_999 - number))
    }

    check(
      demotion == Demotion { id: "r{number}", position: 0, reasons: [reason] },
      "each is told why",
    )
  }

  var rng = random.new(1)
  for edit candidate in candidates { candidate.score = rng.float() }
  shuffled = long_page("10,000 pins, with random scores", candidates, Rules { pins })
  check(pins.all(pin => shuffled.entries[pin.position].id == pin.id), "the pins are kept")
}

// One of `total` places: near the front, the middle or the back, or else anywhere.
fn place_in(total: Int, part: Int, edit rng: random.Rng) -> Size {
  if part < 3 { part * (total - total / 10) / 2 + rng.below(total / 10) } else { rng.below(total) }
}

// About 1 in 100 of the candidates may be held back by caps, and as many are pinned. Each round has
// its own mix of where those rank, where the pins are, and which limits they count toward.
fn time_drawn_rules(round: Int) {
  total = 300_000
  var rng = random.new(round)
  var candidates = List.filled_by(total, number => Candidate {
    id: "r{number}",
    score: F64(-number),
    item: number,
    groups: [("seller", "s{number}"), ("product", "p{number}"), ("category", "c{rng.below(20)}")],
  })

  (sellers, crowded_part) = ([1, 3, 500][rng.below(3)], rng.below(4))
  for _ in 0..total / 100 {
    edit crowded = candidates[place_in(total, crowded_part, edit rng)]
    crowded.groups[0].1 = "big{rng.below(sellers)}"

    // Another seller has this product too, so its cap may fill while this one is held back.
    crowded.groups[1].1 = "p{rng.below(total)}"
  }

  var limits: List<Limit> = [
    :in_total("seller", 2),
    :per_page("seller", 1),
    :in_total("product", 1),
    :per_page("category", total),
    :spaced("category", 1),
  ]

  rng.shuffle(edit limits)
  limits.truncate(rng.below(limits.size + 1))

  var pins = List<Pin>(), positions = Set<Size>(), numbers = Set<Size>()
  for _ in 0..total / 100 {
    (position, number) =
      (place_in(total, round % 4, edit rng), place_in(total, round / 4, edit rng))
    if positions.add(position) and numbers.add(number) {
      pins.push(Pin { position, id: "r{number}" })
    }
  }

  _ = long_page("round {round}, with {limits}", candidates, Rules { limits, pins })
}

fn main() {
  time_mild_rules()
  time_many_pins()
  time_big_seller(:in_total("seller", 2))
  time_big_seller(:per_page("seller", 2))
  for round in 0..16 { time_drawn_rules(round) }
}
