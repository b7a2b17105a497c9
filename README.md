# varied

A Stet package that reorders scored results, so that a page isn't ten versions of the same thing. Give it candidates, a likeness function and your rules. It returns a page, the reasons for each demotion, and a state to go on from.

Add it with `stet add PATH/TO/THIS/FOLDER local/varied`.

```stet
import json { Json }
import local/varied { Candidate, Pin, Rules, State }

data Product is Json { name: Text, color: Text }

fn likeness(a: Product, b: Product) -> F64 { if a.color == b.color { 1.0 } else { 0.0 } }

fn listing(name: Str, color: Str, seller: Str, score: F64) -> Candidate<Product> {
  Candidate { id: name, score, item: Product { name, color }, groups: [("seller", seller)] }
}

fn main() {
  results = [
    listing("mug", "white", "Acme", 0.9),
    listing("big mug", "white", "Acme", 0.8),
    listing("cup", "blue", "Acme", 0.7),
    listing("flask", "green", "Bell", 0.6),
    listing("gift card", "gold", "Shop", 0.1),
  ]

  rules = Rules {
    page_size: 3,
    variety: 0.25,
    limits: [:per_page("seller", 2)],
    pins: [Pin { position: 3, id: "gift card" }],
  }

  first = varied.next_page(results, rules, likeness)
  Console.print(first.entries.map(entry => entry.id).join(", "))
  for demotion in first.demotions {
    for reason in demotion.reasons { Console.print("  {demotion.id} {reason}") }
  }

  // Keep this until the next request, which may bring different results.
  saved = json.encode(first.next)
  second = varied.next_page(results, rules, likeness, json.decode<State<Product>>(saved))
  Console.print(second.entries.map(entry => entry.id).join(", "))
}
```
```text
mug, cup, flask
  big mug would break 2 per seller on a page (Acme)
  big mug resembles mug (1.00)
gift card, big mug
```

demo/main.stet is a longer example, and varied.stet documents every type.

## How a position is filled
Positions count from 0, and run on across pages. A pinned position goes to its item. Any other goes to the candidate that fits the limits and has the greatest

    score - variety * (its greatest likeness to an earlier pick, on any page)

That's maximal marginal relevance. `variety` is in the units of your scores, which aren't rescaled: with scores and likenesses from 0 to 1, start at about 0.3. The textbook's λ is a variety of (1 - λ) / λ. A negative likeness counts as 0. A tie goes to the higher score, and then to the candidate that you gave first.

| Limit | What it asks |
|-|-|
| `:per_page("seller", 2)` | At most two from any seller on each page |
| `:in_total("seller", 2)` | At most two from any seller over all the pages |
| `:spaced("category", 1)` | At least one other item between two of a category, even across a page break |

Pins that are still to come count toward the limits, so other items leave room for them. If nothing fits, the position is still filled, and spacing gives way before a cap does.

## What a page has
| Field | What it is |
|-|-|
| `entries`, `start` | The candidates in order, and the position of the first |
| `demotions` | Each candidate that a less relevant one was put ahead of, with the reasons |
| `breaches` | Each limit that an entry breaks |
| `missed_pins` | Each pin that can't be kept, as when the list ends before its position, and why |
| `remaining` | How many candidates haven't been shown |
| `next` | The state to pass for the next page |

Pass the rules with every call. The state holds each candidate that was shown, with its score and its item, so keep items small, and keep the state on the server if those are private.

A call fails if two candidates share an id, if two pins share an id or a position, or if a score or a likeness isn't finite. If your likeness function fails, that failure is passed on.

## Speed
A page of 20, with a cap, spacing, a pin and vectors of 64 numbers, takes about 0.5 ms from 1,000 candidates, 0.1 s from 100,000 and 1.5 s from a million. It can take five times that if nothing fits. Later pages cost more, since each candidate may be compared with every earlier pick. bench/main.stet measures these.

## What's proved
These hold for every call that returns a page. They're proved here for items that are Ints, with any likeness that has no side effects.
- No id appears twice across pages, even if the candidates or the rules change.
- Every entry is one of the candidates, and a page is full unless they've all been shown.
- A pinned candidate that's yet to be shown is at its position if the page has that position, and is kept back if `remaining` says that a later page will have it.
- An unpinned position goes to a candidate that fits the caps if any unpinned one does, and that fits all the limits if any does. That's by the package's own record of where each group's members are. Keeping that record, and reporting breaches, are only tested.
- With no variety, pins or limits, each entry's score is the highest of those that are left.

It's also proved that a call with a likeness that's always finite fails only for a repeated id, a score that isn't finite, or pins that clash.

## What's only tested
The choice by marginal relevance, ties, demotions and breaches are compared with a slow model, on random searches that change between pages. Missed pins, the exact value of `remaining` and the state's JSON are tested too. It isn't proved that a call never panics: indexes are checked at run time, and so is that a candidate is waiting for each position.
