// At a price of 0 the order is plain, so these show just what's reported.
import varied { Concession, Limit, Page, Rules, next_page }
import ./helpers { ids, pin, prefer, ranked, unrelated }

fn tried(limits: [Limit]) -> Rules {
  Rules { preferences: limits.map(limit => prefer(limit, 0.0)) }
}

fn amounts(page: Page<Text>) -> Text {
  page.concessions.map(concession => "{concession.id} by {concession.amount}").join(", ")
}

test "a concession names the position, the entry, the preference, the group and the amount" {
  page = next_page(ranked("a1 b1 a2"), tried([:per_page("seller", 1)]), unrelated)
  preference = prefer(:per_page("seller", 1), 0.0)
  expect page.concessions
    == [Concession { position: 2, id: "a2", preference, group: "a", amount: 1 }]
  expect ids(page) == "a1 b1 a2" and page.breaches == [] and page.demotions == []
}

test "an entry is over a cap by the members too many" {
  expect amounts(next_page(ranked("a1 a2 a3 a4"), tried([:in_total("seller", 2)]), unrelated))
    == "a3 by 1, a4 by 2"
  expect amounts(next_page(ranked("a1 a2"), tried([:per_page("seller", 0)]), unrelated))
    == "a1 by 1, a2 by 2"
}

test "an entry is over spacing by what its nearest repeat lacks" {
  page = next_page(ranked("a1 a2 b c a3 d e f a4"), tried([:spaced("seller", 3)]), unrelated)
  expect amounts(page) == "a2 by 3, a3 by 1"
}

test "earlier pages count toward a concession, but not under a cap per page" {
  first = next_page(ranked("a1 a2 b1"), Rules {}, unrelated)
  (limit, expected) = each(
    (Limit.in_total("seller", 1), "a3 by 2"),
    (Limit.spaced("seller", 2), "a3 by 1"),
    (Limit.per_page("seller", 1), ""),
  )

  expect amounts(next_page(ranked("a3"), tried([limit]), unrelated, first.next)) == expected
}

test "of two items that clash, the later one concedes, even if it's pinned" {
  limit = each(Limit.in_total("seller", 1), Limit.per_page("seller", 1), Limit.spaced("seller", 1))
  page = next_page(ranked("a1 b1 a2"), Rules { ..tried([limit]), pins: [pin(1, "a2")] }, unrelated)
  expect ids(page) == "a1 a2 b1" and amounts(page) == "a2 by 1"
}

test "an item that comes forward to save a cap counts where it's shown" {
  rules = Rules {
    ..tried([:spaced("category", 1)]),
    limits: [:per_page("seller", 1)],
    pins: [pin(10, "b1")],
  }

  page = next_page(ranked("a1 a2 a3 b1"), rules, unrelated)
  expect ids(page) == "a1 b1 a2 a3" and amounts(page) == "b1 by 1"
}

test "a preference that's given twice is conceded twice" {
  rules = tried([:spaced("seller", 1), :spaced("seller", 1)])
  expect amounts(next_page(ranked("a1 a2"), rules, unrelated)) == "a2 by 1, a2 by 1"
}
