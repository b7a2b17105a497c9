# varied

The ten best results of a search are often ten versions of the same thing. This Stet package reorders scored results, so that each page of a shop, a feed or a search is varied as well as relevant.

You give it your results, a function that says how alike two of them are, and rules such as two per seller. It returns a page, the reason why any result was moved down, and a state from which to get the next page. No result is shown twice.

## Get a page, and then the next
Add the package to your project with `stet add PATH/TO/THIS/FOLDER local/varied`. Then put this in src/main.stet, and run it with `stet run`.

```stet
import local/varied { Candidate, Rules }

data Product { color: Text }

// 1 means the same, and 0 means unrelated.
fn likeness(a: Product, b: Product) -> F64 { if a.color == b.color { 1.0 } else { 0.0 } }

fn listing(name: Str, color: Str, seller: Str, score: F64) -> Candidate<Product> {
  Candidate { id: name, score, item: Product { color }, groups: [("seller", seller)] }
}

fn main() {
  results = [
    listing("mug", "white", "Acme", 0.9),
    listing("big mug", "white", "Acme", 0.8),
    listing("cup", "blue", "Acme", 0.7),
    listing("flask", "green", "Bell", 0.6),
    listing("teapot", "red", "Clay", 0.4),
  ]

  rules = Rules { page_size: 3, variety: 0.25, limits: [:per_page("seller", 2)] }

  first = varied.next_page(results, rules, likeness)
  Console.print(first.entries.map(entry => entry.id).join(", "))
  for demotion in first.demotions {
    for reason in demotion.reasons { Console.print("  {demotion.id} {reason}") }
  }

  second = varied.next_page(results, rules, likeness, first.next)
  Console.print(second.entries.map(entry => entry.id).join(", "))
}
```
```text
mug, cup, flask
  big mug would break 2 per seller on a page (Acme)
  big mug resembles mug (1.00)
big mug, teapot
```

Each result is a *candidate*, and those that a page shows are its *entries*. A candidate has an id, a score that's higher if it's more relevant, an item of your own type, and its *groups*. A group is a *facet* and a value, such as `("seller", "Acme")`.

To get the next page, call again with the last page's `next`, until a page's `remaining` is 0. Pass the results and the rules every time. Both may change between calls, and whatever was already shown is skipped.

## Run the demo, the tests and the proofs
Run these in the package's own folder.

| Command | What it does |
|-|-|
| `stet run demo/main.stet` | It prints each page of a shop's search for mugs |
| `stet test` | It runs the tests, in under a minute. With `--scripts`, it also times pages of a million candidates |
| `stet prove --thorough` | It checks the proofs, which takes about ten minutes the first time |

## Set the rules
With no rules, you get pages of 10 in order of score. varied.stet documents every type and field.

**Variety** is how much score a candidate loses for being just like an earlier entry, on any page. It's in the units of your scores, which aren't rescaled. With scores and likenesses from 0 to 1, start at about 0.3.

**Limits** keep one group from filling the page. The first two kinds are *caps*, and the third is *spacing*.

| Limit | What it asks |
|-|-|
| `:per_page("seller", 2)` | At most two from any seller on each page |
| `:in_total("seller", 2)` | At most two from any seller over all the pages |
| `:spaced("category", 1)` | At least one other item between two of a category, even across a page break |

A limit changes the order, and never drops a result. When no candidate can keep it, the position is filled anyway, and the page reports a *breach*. Watch for two traps:
- **A misspelled facet turns its limit off,** and nothing tells you. Facets, groups and ids are compared exactly as they're spelled. So a limit on "Seller" does nothing to candidates that have "seller", and "Acme" and "acme" are two sellers.
- **A cap of 0 hides nothing.** A candidate that has the facet waits until all the others would break a cap too, and is then shown as a breach. To hide a result, leave it out of the candidates.

**Pins** put a result at a position, whatever its score and the limits say. Positions count from 0, and run on across pages. So with pages of 3, `pins: [Pin { position: 3, id: "teapot" }]` starts the second page with the teapot.

## Read the page
| Field | What it is |
|-|-|
| `entries`, `start` | The candidates in order, and the position of the first |
| `demotions` | Each candidate that a less relevant one was put ahead of, with the reasons |
| `breaches` | Each limit that an entry breaks |
| `concessions` | Each preference that an entry is over, with the group and the amount |
| `missed_pins` | Each pin that can't be kept, as when the results end before its position, and why |
| `remaining` | How many candidates haven't been shown |
| `next` | The state to pass for the next page |

A call fails if two candidates share an id, if two pins share an id or a position, or if a score isn't finite. If your likeness function fails, its failure is passed on.

A likeness may not be finite either, as with the cosine of a vector that's all zeros. If the entry is on the page that's being made, the call fails and names both items, so that you can remove one and call again. If an earlier page showed the entry, the likeness counts as 0, so one bad item can't end a feed.

## Limit or preference?
A limit holds whatever it costs. If one category matches well, a gap of 1 will put results that score 0.1 ahead of ones that score 0.8. A *preference* is a limit of any of the three kinds that gives way at a price.

Use a limit for a promise, such as a contract with sellers, and a preference for a matter of taste. Use both if you'd like one per seller and won't have more than three. Use variety if what repeats is a matter of degree, and has no group.

```stet
import local/varied { Preference, Rules }

rules = Rules {
  limits: [:per_page("seller", 3)],
  preferences: [Preference { limit: :spaced("category", 1), price: 0.15 }],
}
```

A candidate pays the price once for each step that it's *over* the preference. For a cap, that's each member too many that its group would have with it. For spacing, it's each item by which its nearest repeat falls short of the gap. What it pays for all the preferences and all its different groups is its *charge*, which comes off its score. Earlier pages and pins that are still to come count, as they do for limits.

Limits come first, whatever the price. A preference moves no pin and is never a breach. When an entry is over one, counting only the recent entries before it, the page lists a *concession*.

### Choosing a price
A price is in the units of your scores, and is finite and not negative. Ask how much score you'd give up to avoid one repeat. At 0.15 above, with variety off, a second mug in a row that scores 0.8 gives way to a plate that scores 0.7, but not to one that scores 0.6.
1. Start at 0. That changes no order, and the concessions show how often the preference would apply.
2. On real searches, see how far the next result from another group is behind at those positions. Set the price above the differences that a shopper wouldn't notice, and below those that they would.
3. Allow for charges that add up. With a gap of 3, a neighbor pays three times the price, so divide by the gap. Each further member over a cap pays once more than the last, and under `:in_total` that keeps growing from page to page, unless you set a lookback. A candidate with several tags pays for each.

## A lookback, for long feeds
Variety wears out: once every topic has been shown, every candidate resembles something, and the repeats come back. So set a `lookback` if readers go on for more entries than you have topics, as in a feed. Leave it out for a search that's read for a page or two, or where a near copy is unwelcome however late it comes.

With `Rules { page_size: 20, variety: 0.3, lookback: 20 }`, the 20 entries just before a position are *recent*, pinned or not, and across page breaks. Older ones are *forgotten*.
- Resemblance, charges and concessions count only recent entries. So a preference for one per seller in total, with a lookback of 4, asks for one in any five.
- Pins to come still count toward preferences, however far ahead, even with a lookback of 0.
- **Limits never forget,** since they're promises. For a cap or a gap that forgets, use a preference. Nor is a forgotten item ever shown again.
- You can change the lookback between pages, and a longer one brings older entries back. The state keeps them all, so it's no smaller.

### Choosing its length
Start with what a reader remembers, which is a screen or two.
1. Make it at least a page, or a page can repeat itself at no cost. Make it at least as long as any gap that you prefer, too.
2. Keep it well below the number of topics, so that some good candidate is always unlike all the recent entries.

On drawn feeds about 40 topics, the rules above left no repeats on pages 3 to 10. With a lookback of 10 or 60, a page averaged three, and with none, over four.

## JSON
A server can keep the state between requests as JSON, if your items can be written that way: save `json.encode(page.next)`, and read it with `json.decode<State<Product>>(saved)`. The state holds each candidate that was shown, with its score and its item. So keep items small, and keep the state on the server if those are private.

Rules, demotions, breaches, concessions, missed pins and problems can be written as JSON, alone or in your own records such as `data Settings is Json { rules: Rules }`, and read back equal. A record is an object with the fields that varied.stet gives it:

```json
{
  "page_size": 2,
  "variety": 0.3,
  "limits": [{"per_page": ["seller", 1]}, {"in_total": ["seller", 4]}],
  "preferences": [{"limit": {"spaced": ["seller", 1]}, "price": 0.1}],
  "pins": [{"position": 9, "id": "z"}],
  "lookback": 3
}
```

| Report | Example |
|-|-|
| Demotion | `{"id":"a2","position":1,"reasons":[{"would_break":[{"per_page":["seller",1]},"a"]}]}` |
| Its other reasons | `{"resembles":["a1",0.004]}`, `{"charged_for":[{"limit":{"spaced":["seller",1]},"price":0.1},"a"]}`, `{"pinned_at":9}`, `"behind_pin"` |
| Breach | `{"position":2,"id":"a2","limit":{"in_total":["seller",1]},"group":"a"}` |
| Concession | `{"position":1,"id":"a2","preference":{"limit":{"spaced":["seller",1]},"price":0.1},"group":"a","amount":1}` |
| Missed pin | `{"pin":{"position":9,"id":"z"},"cause":"not_a_candidate"}` |
| Its other causes | `{"shown_at":4}`, `"position_passed"`, `"too_few_results"` |
| Problem | `{"duplicate_id":"a1"}`, `{"likeness_not_finite":["b","ad"]}` |

Reading refuses a page size below 1, a variety or a price that's negative or isn't finite, and a negative cap, gap, position or lookback. Pins that clash are only refused by `next_page`. A field that's left out of the rules takes its default, so read a file that someone wrote by hand with `json.decode_strict`, which refuses a misspelled one.

## Speed
A page of 20, with a cap, spacing, a pin and vectors of 64 numbers, takes about 0.5 ms from 1,000 candidates, 0.1 s from 100,000 and 1.5 s from a million. It can take five times that if nothing fits. bench/main.stet measures these.
- Later pages cost more, since each candidate may be compared with every earlier entry.
- A lookback makes late pages cheaper: reading 10,000 to the end takes 5 ms a page at a lookback of 20, and 36 ms with none. But it can double the comparisons on early pages, and at worst it multiplies them by the lookback.
- A preference costs about as much as a limit. With variety on, it can cost twice that or more, since each candidate that it demotes is compared with every recent entry.

A million candidates on one page take about 2 s, even with thousands that are over the caps or have pins that can be kept. These long pages may take longer:

| If you have | The time grows with | For example |
|-|-|-|
| Many candidates over the caps, counting earlier pages for a cap in total | The square of their number | 40,000 take 20 s |
| Variety above 0 | The page's size times the number of candidates, at worst. A lookback helps, but then each candidate over a cap costs time at every position | 10,000 take 5 s with no lookback |
| A preferred cap with a price above 0, and candidates over it | Their number times the page's size | 1,000 in a million take 30 s |
| A gap of *g*, as a limit or at a price above 0, and a long stretch of the ranking where more than 1 in *g* + 1 share a group | The extra members times the page's size | 20,000 of one group take 7 s at a gap of 1 |
| A cap, and pins past the end of the list | Those pins times the number of groups and pins | 1,000 take 12 s among a million sellers |
| Over 10,000 pins in one group, which a limit or a preference is about | Those pins times the group's members | 100,000 in a group of a million take 11 s |

## The fine points
**Which candidate gets a position.** Unless it's pinned, a position goes to the candidate that fits the limits and has the greatest *worth*:

    score - variety * (its greatest likeness to a recent entry) - its charge

Every earlier entry is recent unless you set a lookback, and a negative likeness counts as 0. Without the charge, this is maximal marginal relevance, and the textbook's λ is a variety of (1 - λ) / λ.

**Ties.** A tie goes to the higher score, and then to the candidate that you gave first. But worths are floats, so rounding can part two that are equal on paper: a score of 0.3 with a charge of 0.1 is worth a hair less than a score of 0.2.

**Pins that are still to come** count toward the limits, so other items leave room for them, but never by breaking a cap.

**When nothing fits,** spacing gives way before a cap does. Repeats are then spread as far apart as they can be at each position, even if that makes for more breaches.

**A pin past the end** of this call's results is reported as missed, and its item waits for the last positions. It comes forward only to save a cap: when the item that would get a position breaks one and isn't at its own pin, the lowest such pin that breaks none goes there instead. So an item can be used up before a later call brings enough results for its pin. Later pages then report where it was shown.

**A reason's text** gives a likeness to two decimals, or says "under 0.01" where that would be 0.00. The number in the reason isn't rounded.

## What's proved
Stet's prover has checked these for any candidates and rules, on every call that returns a page. They promise nothing about results that only a later call brings.

A candidate is *held* while it waits for a pin whose position no earlier page had, and is *free* otherwise. The pin *can be kept* if there are enough results to reach it. A candidate *breaks* a limit if the entries before it leave no room for it. It *fits* if there's still room once the held candidates are counted too.

**Pages**
- No id appears twice across pages, even if the candidates or the rules change.
- Every entry is one of the candidates, a page is full unless they've all been shown, and `remaining` is exact.
- With no variety, pins or limits, and no price above 0, the order is by falling score, and equal scores stay as you gave them.

**Pins and limits,** whatever the preferences and the lookback are
- A held candidate whose pin can be kept goes at that position, and waits for it if it's on a later page.
- Those that are pinned past the end come as late as they can, in their pins' order, except to save a cap in the way that's described above.
- Unless it's at its own pin's position, an entry breaks a cap only if every candidate that's left would break one too, apart from those whose pins can be kept.
- When a free candidate is picked, it fits the caps if any free one does, and fits all the limits if any does.
- When spacing has to give, a free pick is as far from its nearest repeat as any free candidate would be that does as well on the caps. Breaking no cap is best, and after that, having fewer caps that it doesn't fit.

**Worth**
- If some free candidates fit all the limits, a free pick is the one of them with the greatest worth, as floats compute it, with ties decided as above.
- So with variety off, none of them is passed over for a free pick that it outscores by more than its own charge.
- A charge is never negative, and is 0 if every price is.
- Forgotten entries make no difference to a candidate's worth or concessions, and recent ones count in full. Where the lookback reaches position 0, both are the same as with none.

**Reports**
- The page lists every missed pin, breach and concession, and none that isn't real. Each missed pin has its true cause, and each concession has the right amount.
- It lists just the candidates that a less relevant one is put ahead of, from the first position on the page where that happened. Of two equal scores, the one given later is the less relevant.
- Each of those has a reason, and each reason was true at a position where the candidate was passed over. "Would break" means that it didn't fit, so a held candidate may be what was in the way. A resemblance names an entry that was recent there, and a pin, limit or preference is one that you gave. A price of 0 is never a reason, and nor is a resemblance with variety off.
- Rules, demotions, breaches, concessions and missed pins read back from JSON just as they were written.

**Failures,** on any call
- If your likeness always returns a finite number, a call fails only for a repeated id, a score that isn't finite, or pins that clash.
- Whatever it returns, a call is never refused for a likeness to an entry that an earlier page showed.
- A call never panics and always ends, even with a likeness that fails or changes its answers. That doesn't cover a panic or an endless loop in your own likeness, or running out of memory.

The proofs are for items that are Ints. Other items go through the same code, which only copies them and passes them to your likeness. Apart from the last point, they assume that your likeness has no side effects, and so always gives a pair the same answer. Where it isn't finite, they count it as 0. They also rely on what Stet's standard library claims, and some of that is assumed, such as that a sort only compares its own items.

The exact claims are on `next_page` in varied.stet, in lookback_claims.stet and in proved.stet. Their words are defined in terms.stet and terms/.

## What's only tested
- When no candidate fits all the limits, the pick follows the order in NOTES.md. Only keeping the caps and spreading out repeats are proved.
- A demotion gives all the reasons that held it back, and no others, and names the right one of several resemblances. The proof would allow a reason that's true but made no difference.
- Preferences at a price of 0 leave the entries, demotions and breaches just as they are with none.
- A lookback that reaches position 0 gives the same whole pages and reports as none. With no limits, whole pages don't depend on what the forgotten entries were like.
- The reports come in the order that varied.stet gives, and none is listed twice unless you repeat a limit or a preference.
- A refusal names the right problem. A call does fail if your likeness fails, or isn't finite for an entry on its own page.
- Your likeness isn't called needlessly, as for a forgotten entry.
- A page of a million candidates takes seconds, under the conditions above.
- The JSON has the form above, and reading it refuses a number that the rules don't allow.
- States and problems read back from JSON, and reasons and problems have the right text. A state that's read is checked for a repeated id, but nothing can tell whether it's the one that you saved.

The entries, demotions, breaches and concessions are also compared with a slow, simple model, on random searches that change between pages.
