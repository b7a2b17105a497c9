# varied

A Stet package that reorders scored results, so that a page isn't ten versions of the same thing. Give it candidates, a likeness function and your rules. It returns a page, the reasons for each demotion, and a state to go on from.

Add it with `stet add PATH/TO/THIS/FOLDER local/varied`.

```stet
import json { Json }
import local/varied { Candidate, Pin, Rules, State }

data Product is Json { name: Text, color: Text }

fn likeness(a: Product, b: Product) -> F64 { if a.color == b.color { 1.0 } else { 0.0 } }

fn listing(name: Str, color: Str, seller: Str, score: F64) -> Candidate<Product> {
  Candidate { id: name, score, item: Product { name, color }, groups: [("seller", seller)] }
}

fn main() {
  results = [
    listing("mug", "white", "Acme", 0.9),
    listing("big mug", "white", "Acme", 0.8),
    listing("cup", "blue", "Acme", 0.7),
    listing("flask", "green", "Bell", 0.6),
    listing("gift card", "gold", "Shop", 0.1),
  ]

  rules = Rules {
    page_size: 3,
    variety: 0.25,
    limits: [:per_page("seller", 2)],
    pins: [Pin { position: 3, id: "gift card" }],
  }

  first = varied.next_page(results, rules, likeness)
  Console.print(first.entries.map(entry => entry.id).join(", "))
  for demotion in first.demotions {
    for reason in demotion.reasons { Console.print("  {demotion.id} {reason}") }
  }

  // Keep this until the next request, which may bring different results.
  saved = json.encode(first.next)
  second = varied.next_page(results, rules, likeness, json.decode<State<Product>>(saved))
  Console.print(second.entries.map(entry => entry.id).join(", "))
}
```
```text
mug, cup, flask
  big mug would break 2 per seller on a page (Acme)
  big mug resembles mug (1.00)
gift card, big mug
```

demo/main.stet is a longer example, and varied.stet documents every type.

## How a position is filled
Positions count from 0, and run on across pages. A pinned position goes to its item. Any other normally goes to the candidate that fits the limits and has the greatest

    score - variety * (its greatest likeness to a recent entry, on any page) - its charge

That's its *worth*. Every earlier entry is recent, unless you set a lookback. The charge comes from preferences, and without it this is maximal marginal relevance. `variety` is in the units of your scores, which aren't rescaled: with scores and likenesses from 0 to 1, start at about 0.3. The textbook's λ is a variety of (1 - λ) / λ. A negative likeness counts as 0. A tie goes to the higher score, and then to the candidate that you gave first. But worths are floats, so rounding can part two that are equal on paper: a score of 0.3 with a charge of 0.1 is worth a hair less than a score of 0.2.

| Limit | What it asks |
|-|-|
| `:per_page("seller", 2)` | At most two from any seller on each page |
| `:in_total("seller", 2)` | At most two from any seller over all the pages |
| `:spaced("category", 1)` | At least one other item between two of a category, even across a page break |

Pins that are still to come count toward the limits, so other items leave room for them, but never by breaking a cap. A pin that can be kept wins over a cap, and its item never comes forward. If nothing fits, the position is still filled, and spacing gives way before a cap does. Repeats are then spread out: the position goes to the candidate whose nearest repeat inside the gap is farthest away, even if that makes for more breaches.

An item that's pinned past the end of this call's list waits for the last positions, and its pin is reported as missed. It comes forward only to save a cap: when the item that would get a position breaks one and isn't at its own pin, the lowest such pin that breaks none goes there instead. So an item can be used up like this before a later call brings enough results for its pin. Later pages then report where it was shown.

## Limit or preference?
A limit holds whatever it costs. If one category matches well, a gap of 1 will put results that score 0.1 ahead of ones that score 0.8. A *preference* is a limit of any of the three kinds that gives way at a price.

| Use | When |
|-|-|
| A limit | It's a promise, such as a contract with sellers, and you'd rather show a poor result than break it |
| A preference | It's a matter of taste: mix them up, but not if that costs too much |
| Both | You'd like one per seller, and won't have more than three. The same limit may be given both ways too |
| Variety | What repeats is a matter of degree, and has no group |

```stet
import local/varied { Preference, Rules }

rules = Rules {
  limits: [:per_page("seller", 3)],
  preferences: [Preference { limit: :spaced("category", 1), price: 0.15 }],
}
```

A candidate is *over* a cap by the members too many that its group would have with it, and over spacing by the items that its nearest repeat falls short of the gap. Recent entries and pins to come count, across pages as they do for limits. Its charge is the price times the amount over, summed over all the preferences and its different groups.

Limits come first, whatever the price. A preference moves no pin and is never a breach. The page lists a *concession* for each one that an entry is over, counting only the recent entries before it, and a candidate that a charge held back is demoted with a reason such as "is charged for a category gap of 1 (mugs)".

### Choosing a price
A price is in the units of your scores, and is finite and not negative. Ask how much score you'd give up to avoid one repeat. At 0.15 above, with variety off, a second mug in a row that scores 0.8 gives way to a plate that scores 0.7, but not to one that scores 0.6.
1. Start at 0. That changes no order, and the concessions show how often the preference would apply.
2. On real searches, see how far the next result from another group is behind at those positions. Set the price above the differences that a shopper wouldn't notice, and below those that they would.
3. Allow for charges that add up. With a gap of 3, a neighbor pays three times the price, so divide by the gap. Each further member over a cap pays once more than the last, and under `:in_total` that keeps growing from page to page, unless you set a lookback. A candidate with several tags pays for each.

## A lookback, for long feeds
Variety wears out: once every topic has been shown, every candidate resembles something, and the repeats come back. So set a `lookback` if readers go on for more entries than you have topics, as in a feed. Leave it out for a search that's read for a page or two, or where a near copy is unwelcome however late it comes.

```stet
import local/varied { Rules }

rules = Rules { page_size: 20, variety: 0.3, lookback: 20 }
```

At each position, that many entries just before it are *recent*, pinned or not, and across page breaks. Older ones are *forgotten*.
- Resemblance, charges and concessions count only recent entries. So a preference for one per seller in total, with a lookback of 4, asks for one in any five.
- Pins to come count toward preferences as before, however far ahead, even with a lookback of 0.
- **Limits never forget,** since they're promises. For a cap or a gap that forgets, use a preference. Nor is a forgotten item ever shown again.
- You can change the lookback between pages, and a longer one brings older entries back. The state keeps them all, so it's no smaller.

### Choosing its length
Start with what a reader remembers, which is a screen or two.
1. Make it at least a page, or a page can repeat itself at no cost. Make it at least as long as any gap that you prefer, too.
2. Keep it well below the number of topics, so that some good candidate is always unlike all the recent entries.

On 100 drawn feeds of 600 posts about 40 topics, with scores from 0 to 1 and the rules above, pages 3 to 10 averaged these repeats:

| Lookback | 0 | 10 | 20 | 30 | 40 | 60 | None |
|-|-|-|-|-|-|-|-|
| Repeats on a page of 20 | 4.1 | 3.0 | 0.0 | 0.0 | 0.7 | 3.1 | 4.6 |

## What a page has
| Field | What it is |
|-|-|
| `entries`, `start` | The candidates in order, and the position of the first |
| `demotions` | Each candidate that a less relevant one was put ahead of, with the reasons |
| `breaches` | Each limit that an entry breaks |
| `concessions` | Each preference that an entry is over, with the group and the amount |
| `missed_pins` | Each pin that can't be kept, as when the list ends before its position, and why |
| `remaining` | How many candidates haven't been shown |
| `next` | The state to pass for the next page |

A reason's text gives a likeness to two decimals, or says "under 0.01" where that would be 0.00. The number in the reason isn't rounded.

Pass the rules with every call. The state holds each candidate that was shown, with its score and its item, so keep items small, and keep the state on the server if those are private.

A call fails if two candidates share an id, if two pins share an id or a position, or if a score isn't finite.

A likeness may not be finite either, as with the cosine of a vector that's all zeros.
- If the entry is on the page that's being made, the call fails and names both items, so that you can remove one and call again.
- If an earlier page showed the entry, that likeness counts as 0, and is never named as a resemblance. That goes for any state that you've already saved.
- If your likeness function itself fails, that failure is passed on, whichever page the entry is on.

## JSON
Rules, demotions, breaches, concessions, missed pins and problems can be written as JSON, alone or in your own records, and read back equal. Numbers keep their full precision.

```stet
import json { Json }
import local/varied { Demotion, Rules }

data Settings is Json { shop: Text, rules: Rules }
data Reply is Json { ids: List<Text>, demotions: List<Demotion> }
```

A record is an object with the fields that varied.stet gives it. These are some rules:

```json
{
  "page_size": 2,
  "variety": 0.3,
  "limits": [{"per_page": ["seller", 1]}, {"in_total": ["seller", 4]}],
  "preferences": [{"limit": {"spaced": ["seller", 1]}, "price": 0.1}],
  "pins": [{"position": 9, "id": "z"}],
  "lookback": 3
}
```

| Report | Example |
|-|-|
| Demotion | `{"id":"a2","position":1,"reasons":[{"would_break":[{"per_page":["seller",1]},"a"]}]}` |
| Its other reasons | `{"resembles":["a1",0.004]}`, `{"charged_for":[{"limit":{"spaced":["seller",1]},"price":0.1},"a"]}`, `{"pinned_at":9}`, `"behind_pin"` |
| Breach | `{"position":2,"id":"a2","limit":{"in_total":["seller",1]},"group":"a"}` |
| Concession | `{"position":1,"id":"a2","preference":{"limit":{"spaced":["seller",1]},"price":0.1},"group":"a","amount":1}` |
| Missed pin | `{"pin":{"position":9,"id":"z"},"cause":"not_a_candidate"}` |
| Its other causes | `{"shown_at":4}`, `"position_passed"`, `"too_few_results"` |
| Problem | `{"duplicate_id":"a1"}`, `{"likeness_not_finite":["b","ad"]}` |

Reading refuses a page size below 1, a variety or a price that's negative or isn't finite, and a negative cap, gap, position or lookback. Pins that clash are only refused by `next_page`. A field that's left out of the rules takes its default, so read a file that someone wrote by hand with `json.decode_strict`, which refuses a misspelled one.

## Speed
A page of 20, with a cap, spacing, a pin and vectors of 64 numbers, takes about 0.5 ms from 1,000 candidates, 0.1 s from 100,000 and 1.5 s from a million. It can take five times that if nothing fits. Later pages cost more, since each candidate may be compared with every earlier pick. bench/main.stet measures these.

A preference costs about as much time as a limit. But with variety on, each candidate that it demotes is compared with every earlier pick, to say which it resembles. Demoting 100,000 that way took twice as long as by a limit, and it's more if your likeness is slow or many pages came before.

With a lookback, candidates are only compared with recent entries, so late pages are cheaper: reading 10,000 to the end takes 5 ms a page at a lookback of 20, and 36 ms with none. But when a candidate's closest entry is forgotten, it may be compared again with the other recent ones. That doubled the comparisons on the first five pages from a million candidates. At worst, if each entry is less like a waiting candidate than the one before, it multiplies them by the lookback.

### Long pages
A million candidates on one page take about 2 s. That's so with thousands of them over the caps, and with pins that can be kept, wherever those items rank. These are the long pages that may take longer:

| If you have | The time grows with | For example |
|-|-|-|
| Many candidates over the caps. For each cap and group, count the members beyond the cap, with those of earlier pages if it's in total | The square of their number | 10,000 take 2 to 3 s, and 40,000 take 20 s |
| Variety above 0 | The page's size times the number of candidates, at worst. A lookback helps, but then each candidate over a cap costs time at every position | 10,000 on one page take 5 s with no lookback. With one, a million take 4 s if 100 are over a cap |
| A preferred cap with a price above 0, and members beyond it, counted in the same way | Their number times the page's size | 1,000 in a million take 30 s |
| A gap of *g*, as a limit or at a price above 0, and a long stretch of the ranking where more than 1 in *g* + 1 share a group | The extra members times the page's size | 20,000 of one group take 7 s at a gap of 1. A million take 1 s at a gap of 50, if every hundredth is of one group |
| A cap, and pins past the end of the list | Those pins times the number of groups and pins | 1,000 take 12 s among a million sellers |
| Over 10,000 pins in one group, which a limit or a preference is about | Those pins times the group's members | 100,000 in a group of a million take 11 s |

test/long_page.stet times the quick cases.

## What's proved
These hold for every call that returns a page. They use a few terms:
- The *list* is the earlier pages, and then this call's candidates that are yet to be shown. Nothing is promised about results that only a later call brings.
- A candidate that's yet to be shown is *held* if it's pinned at a position that no earlier page had, and is *free* otherwise. Its pin *can be kept* if the list has that position.
- A candidate *breaks* a limit if the entries before it leave no room for it. It *fits* if there's still room once the held candidates are counted too.

**Pages**
- No id appears twice across pages, even if the candidates or the rules change.
- Every entry is one of the candidates, a page is full unless they've all been shown, and `remaining` is exact.
- With no variety, pins or limits, and no price above 0, the order is by falling score, and equal scores stay as you gave them.

**Pins and limits,** whatever the preferences and the lookback are
- A held candidate whose pin can be kept goes at that position, and waits for it if it's on a later page.
- Those that are pinned past the end of the list come as late as they can, in their pins' order, except to save a cap. If the item that would get a position breaks a cap and isn't at its own pin, the lowest such pin that breaks none goes there instead.
- Unless it's at its own pin's position, an entry breaks a cap only if every candidate that's left would break one too, apart from those whose pins can be kept.
- When a free candidate is picked, it fits the caps if any free one does, and fits all the limits if any does.
- When spacing has to give, that pick is as far from its nearest repeat as any free candidate would be that does as well on the caps. Breaking a cap is worse than breaking none, and after that, it's better to have fewer caps that it doesn't fit.

**Worth**
- If some free candidates fit all the limits, a free pick is the one of them with the greatest worth, as floats compute it. A tie goes to the higher score, and then to the one given first.
- So with variety off, none of them is passed over for a free pick that it outscores by more than its own charge.
- A charge is never negative, and is 0 if every price is.
- At any position, forgotten entries make no difference to a candidate's worth or concessions, and recent ones count in full. Where the lookback reaches position 0, both are the same as with none. Forgotten entries do still count toward limits.

**Reports**
- `missed_pins` has just the pins that weren't kept or can't be, each with its true cause.
- `breaches` has just the limits that the entries break.
- `concessions` has just the preferences and groups that an entry is over, given the recent entries before it, each with the right amount.
- `demotions` has just the candidates that a less relevant one is put ahead of, from the first position on the page where that happened. Of two equal scores, the one given later is the less relevant.
- Each demotion has a reason, and each reason was true at a position where the candidate was passed over. "Would break" means that it didn't fit, so a held candidate may be what was in the way. A resemblance names an entry that was recent there, and a pin, limit or preference is one that you gave. A price of 0 is never a reason, and nor is a resemblance with variety off.

If your likeness always returns a finite number, a call fails only for a repeated id, a score that isn't finite, or pins that clash. Whatever it returns, a call is never refused for a likeness to an entry that an earlier page showed. In the rules above, a likeness that isn't finite counts as 0.

Any rules, demotions, breaches, concessions and missed pins read back from JSON just as they were written.

`next_page` never panics and always ends, even with a likeness that fails or changes its answers. That doesn't cover a panic or an endless loop in your own likeness, or running out of memory.

The proofs are for items that are Ints. Other items go through the same code, which only copies them and passes them to your likeness. The four lists of rules assume that your likeness has no side effects, and so always gives a pair the same answer. The proofs also rely on the claims of Stet's standard library, some of which are assumed there, such as that a sort only compares its own items.

The claims are on `next_page` in varied.stet, in proved.stet and in lookback_claims.stet. Their terms are in terms.stet and terms/.

## What's only tested
- Which candidate is picked when none fits all the limits, beyond keeping the caps if one can, and spreading out repeats. NOTES.md gives the order.
- That a demotion's reasons are the ones that held it back, and all of those. The proof would allow one that's true but made no difference, such as a charge at a position that was lost to a limit.
- Which resemblance a demotion names, if there were several.
- That preferences at a price of 0 leave the entries, demotions and breaches just as they are with none.
- That a lookback which reaches position 0 leaves whole pages and their reports just as they are with none. Likewise, that with no limits, whole pages don't depend on what the forgotten entries were like.
- The order of demotions, breaches, concessions and missed pins, and that none is listed twice, unless you repeat a limit or a preference.
- Which problem a refusal names, that a call fails for a likeness which fails, or isn't finite for an entry on its own page, and that needless comparisons are skipped, such as those with forgotten entries.
- That a page of a million candidates takes seconds, under the conditions above.
- The form of the JSON, and that reading refuses a number that the rules don't allow.
- Writing and reading the state and problems as JSON, and the text of reasons and problems. A state that's read is checked at run time for a repeated id, but nothing can tell whether it's the one that you saved.

The choice, the demotions, the breaches and the concessions are also compared with a slow model, on random searches that change between pages.
