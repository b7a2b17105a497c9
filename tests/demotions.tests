import random
import varied { Demotion, Limit, Reason, Rules, next_page }
import ./helpers { describe, describe_demotion, ids, pin, ranked, same_letter, scored, search }

// The first page's demotions, with a line for each.
fn explained(names: Str, rules: Rules) -> List<Text> {
  next_page(ranked(names), rules, same_letter).demotions.map(describe_demotion)
}

test "not fitting on the page isn't a demotion" {
  expect explained("a1 a2 a3", Rules {
    page_size: 2,
    variety: 9.0,
    limits: [:per_page("seller", 2)],
  }) == []
}

test "a resemblance names the earlier pick" {
  expect explained("a1 a2 b1", Rules { variety: 9.0 }) == ["a2 from 1 resembles a1 (1.00)"]
}

test "every limit that's in the way is named, whether or not the item makes the page" {
  rules = Rules { page_size: 3, limits: [:in_total("seller", 1), :spaced("category", 1)] }
  expect explained("a1 a1x b1 c2", rules) == [
    "a1x from 1 would break 1 per seller in total (a), would break a category gap of 1 (1)",
    "b1 from 1 would break a category gap of 1 (1)",
  ]
}

test "a pin explains both the item that it holds back and those that it overtakes" {
  expect explained("a b c d", Rules { pins: [pin(0, "c"), pin(2, "a")] })
    == ["a from 0 is pinned at position 2", "b from 0 is behind a pinned item"]
}

test "a reason gives the pin's own position, even if the list ends before it" {
  expect explained("a b c", Rules { pins: [pin(10, "a")] }) == ["a from 0 is pinned at position 10"]
}

test "an item that loses for several reasons is listed once, with them all" {
  rules = Rules { variety: 9.0, limits: [:spaced("seller", 1)], pins: [pin(3, "d1")] }
  expect explained("a1 a2 b1 c1 d1", rules)
    == ["a2 from 1 would break a seller gap of 1 (a), resembles a1 (1.00), is behind a pinned item"]
}

test "of two equal scores, the one that was given first is the more relevant" {
  page = next_page(
    [scored("a1", 1.0), scored("a2", 1.0), scored("b1", 1.0)],
    Rules { variety: 0.5 },
    same_letter,
  )
  expect ids(page) == "a1 b1 a2"
  expect page.demotions == [Demotion { id: "a2", position: 1, reasons: [:resembles("a1", 1.0)] }]
}

test "a resemblance can name an entry of an earlier page" {
  rules = Rules { page_size: 1, variety: 9.0 }
  first = next_page(ranked("a1 a2 b1"), rules, same_letter)
  second = next_page(ranked("a2 b1"), rules, same_letter, first.next)
  expect second.demotions == [Demotion { id: "a2", position: 1, reasons: [:resembles("a1", 1.0)] }]
}

test "a candidate that's waiting under a cap is still told of a pin that comes within its gap" {
  limits: List<Limit> = [:in_total("seller", 1), :spaced("category", 1)]
  expect explained("a1 ax b2 c3 d4 e5 fx", Rules { page_size: 5, limits, pins: [pin(5, "fx")] })
    == ["ax from 1 would break 1 per seller in total (a), would break a category gap of 1 (x)"]
}

test "a resemblance that's too slight for two decimals doesn't read as none" {
  (likeness, shown) = each((0.004, "under 0.01"), (0.006, "0.01"))
  page = next_page(
    search("a1 0.9, a2 0.899, b1 0.898"),
    Rules { variety: 0.3 },
    (item, earlier) => if item == "a2" and earlier == "a1" { likeness } else { 0.0 },
  )

  expect describe(page) == ["a1 b1 a2", "a2 from 1 resembles a1 ({shown})"]
  expect page.demotions[0].reasons == [:resembles("a1", likeness)]
}

test "a resemblance of any size reads as more than 0, and as about what it is" (seed: Int) {
  var rng = random.new(seed)
  for digits in 0..8 {
    likeness = (10.0 - 9.0 * rng.float()) / F64(10.pow(digits))
    number = "{Reason.resembles("a", likeness)}".trim_prefix("resembles a (").trim_suffix(")")
    if number.to_float() is some(shown) {
      expect shown > 0.0 and (shown - likeness).abs() <= 0.005
    } else {
      expect number == "under 0.01" and likeness < 0.005
    }
  }
}

test "reasons come in the order of the limits, and then a pin that went ahead" {
  limits: List<Limit> = [:in_total("seller", 1), :in_total("category", 1)]
  candidates = search("a1 90, a2 89, b3 88, c2 87, d4 86, e5 10")
  page = next_page(candidates, Rules { limits, pins: [pin(4, "e5")] }, same_letter)
  expect describe(page) == [
    "a1 b3 c2 d4 e5 a2",
    "a2 from 1 would break 1 per seller in total (a), would break 1 per category in total (2), "
      + "is behind a pinned item",
    "a2 breaks 1 per seller in total",
    "a2 breaks 1 per category in total",
  ]

  expect page.breaches.map(breach => breach.position) == [5, 5]
}
