# varied

A Stet package that reorders scored results, so that a page isn't ten versions of the same thing. Give it candidates, a likeness function and your rules. It returns a page, the reasons for each demotion, and a state to go on from.

Add it with `stet add PATH/TO/THIS/FOLDER local/varied`.

```stet
import json { Json }
import local/varied { Candidate, Pin, Rules, State }

data Product is Json { name: Text, color: Text }

fn likeness(a: Product, b: Product) -> F64 { if a.color == b.color { 1.0 } else { 0.0 } }

fn listing(name: Str, color: Str, seller: Str, score: F64) -> Candidate<Product> {
  Candidate { id: name, score, item: Product { name, color }, groups: [("seller", seller)] }
}

fn main() {
  results = [
    listing("mug", "white", "Acme", 0.9),
    listing("big mug", "white", "Acme", 0.8),
    listing("cup", "blue", "Acme", 0.7),
    listing("flask", "green", "Bell", 0.6),
    listing("gift card", "gold", "Shop", 0.1),
  ]

  rules = Rules {
    page_size: 3,
    variety: 0.25,
    limits: [:per_page("seller", 2)],
    pins: [Pin { position: 3, id: "gift card" }],
  }

  first = varied.next_page(results, rules, likeness)
  Console.print(first.entries.map(entry => entry.id).join(", "))
  for demotion in first.demotions {
    for reason in demotion.reasons { Console.print("  {demotion.id} {reason}") }
  }

  // Keep this until the next request, which may bring different results.
  saved = json.encode(first.next)
  second = varied.next_page(results, rules, likeness, json.decode<State<Product>>(saved))
  Console.print(second.entries.map(entry => entry.id).join(", "))
}
```
```text
mug, cup, flask
  big mug would break 2 per seller on a page (Acme)
  big mug resembles mug (1.00)
gift card, big mug
```

demo/main.stet is a longer example, and varied.stet documents every type.

## How a position is filled
Positions count from 0, and run on across pages. A pinned position goes to its item. Any other normally goes to the candidate that fits the limits and has the greatest

    score - variety * (its greatest likeness to an earlier pick, on any page)

That's maximal marginal relevance. `variety` is in the units of your scores, which aren't rescaled: with scores and likenesses from 0 to 1, start at about 0.3. The textbook's λ is a variety of (1 - λ) / λ. A negative likeness counts as 0. A tie goes to the higher score, and then to the candidate that you gave first.

| Limit | What it asks |
|-|-|
| `:per_page("seller", 2)` | At most two from any seller on each page |
| `:in_total("seller", 2)` | At most two from any seller over all the pages |
| `:spaced("category", 1)` | At least one other item between two of a category, even across a page break |

Pins that are still to come count toward the limits, so other items leave room for them, but never by breaking a cap. A pin that can be kept wins over a cap, and its item never comes forward. If nothing fits, the position is still filled, and spacing gives way before a cap does. Repeats are then spread out: the position goes to the candidate whose nearest repeat inside the gap is farthest away, even if that makes for more breaches.

An item that's pinned past the end of this call's list waits for the last positions, and its pin is reported as missed. It comes forward only to save a cap: when the item that would get a position breaks one and isn't at its own pin, the lowest such pin that breaks none goes there instead. So an item can be used up like this before a later call brings enough results for its pin. Later pages then report where it was shown.

## What a page has
| Field | What it is |
|-|-|
| `entries`, `start` | The candidates in order, and the position of the first |
| `demotions` | Each candidate that a less relevant one was put ahead of, with the reasons |
| `breaches` | Each limit that an entry breaks |
| `missed_pins` | Each pin that can't be kept, as when the list ends before its position, and why |
| `remaining` | How many candidates haven't been shown |
| `next` | The state to pass for the next page |

Pass the rules with every call. The state holds each candidate that was shown, with its score and its item, so keep items small, and keep the state on the server if those are private.

A call fails if two candidates share an id, if two pins share an id or a position, or if a score or a likeness isn't finite. If your likeness function fails, that failure is passed on.

## Speed
A page of 20, with a cap, spacing, a pin and vectors of 64 numbers, takes about 0.5 ms from 1,000 candidates, 0.1 s from 100,000 and 1.5 s from a million. It can take five times that if nothing fits. Later pages cost more, since each candidate may be compared with every earlier pick. bench/main.stet measures these.

A million candidates on one page take about 2 s, if variety is off and the limits are seldom in the way. Otherwise the time grows with the page's size times the number of candidates: 10,000 on one page take about 7 s with variety, and 40,000 take over a minute under a cap that most of them break. Thousands of pins past the end are slow under a cap too: 10,000 on one page take about 7 s if they all break it.

## What's proved
The claims are on `next_page` in varied.stet and in proved.stet, and their terms are in terms.stet and terms/. They're proved for items that are Ints, with any likeness that has no side effects. These hold for every call that returns a page.
- No id appears twice across pages, even if the candidates or the rules change.
- Every entry is one of the candidates, a page is full unless they've all been shown, and `remaining` is exact.
- A pinned candidate that's yet to be shown is at its position if the page has it, and is kept back if a later page will. `missed_pins` has just the pins that can't be kept, each with its true cause.
- One that's pinned past the end comes forward just when the item that would get the position breaks a cap, that item isn't at its own pin, and it's the lowest such pin that breaks none. Otherwise those come as late as they can, in their pins' order.
- Unless it's at its own pin's position, an entry breaks a cap only if every candidate that's left would break one too, apart from those whose pins can be kept.
- An entry that wasn't held for a pin fits the caps if any candidate that isn't held does, and fits all the limits if any does. Fitting counts the earlier entries and the pins that are still to come, as rule 4 in NOTES.md says.
- No candidate that isn't held, and does as well on the caps, would have stood farther from its nearest repeat than such an entry does. Doing as well goes first by whether it breaks a cap, and then by how many caps have no room for it.
- `breaches` has every cap and spacing rule that an entry breaks, given the entries before it, and no other.
- An entry that wasn't held has the greatest marginal relevance, as floats compute it, of the candidates that aren't held and fit all the limits. A tie goes to the higher score, and then to the one given first.
- Just the candidates that a less relevant one is put ahead of are demoted, from the first position where that happened. Each has a reason, and each reason was true at a position where it was overtaken. A reason that names a pin names one that you gave.
- With no variety, pins or limits, the order is by falling score, and equal scores stay as you gave them.

A call with a likeness that's always finite fails only for a repeated id, a score that isn't finite, or pins that clash.

`next_page` never panics and always ends, even with a likeness that fails or changes its answers. That doesn't cover a panic or an endless loop in your own likeness, or running out of memory. The proofs rely on the claims of Stet's standard library, some of which are assumed there, such as that a sort only compares its own items.

## What's only tested
- Which candidate is picked when none fits all the limits, beyond keeping the caps if one can, and spreading out repeats. NOTES.md gives the order.
- That a demotion's reasons are the ones that held it back, and all of those. The proof would allow one that's true but made no difference, such as a resemblance with variety off.
- Which resemblance a demotion names, if there were several.
- The order of demotions, breaches and missed pins, and that none is listed twice, unless you repeat a limit.
- Which problem a refusal names, that a likeness which fails or isn't finite makes the call fail, and that needless comparisons are skipped.
- That a page of a million candidates takes seconds, under the conditions above.
- Writing and reading the state as JSON, and the text of reasons and problems. A state that's read is checked at run time for a repeated id, but nothing can tell whether it's the one that you saved.

The choice, the demotions and the breaches are also compared with a slow model, on random searches that change between pages.
