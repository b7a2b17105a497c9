import varied { Breach, Limit, Rules, next_page }
import ./helpers { all_pages, describe, ids, ranked, search, unrelated }

test "a cap per page starts again on each page" {
  rules = Rules { page_size: 3, limits: [:per_page("seller", 2)] }
  expect all_pages(ranked("a1 a2 a3 a4 b1 b2 c1"), rules) == "a1 a2 b1 | a3 a4 b2 | c1"
}

test "a cap in total carries across pages" {
  rules = Rules { page_size: 3, limits: [:in_total("seller", 2)] }
  expect all_pages(ranked("a1 a2 a3 a4 b1 b2 c1"), rules) == "a1 a2 b1 | b2 c1 a3 | a4"
}

test "spacing carries across a page break" {
  rules = Rules { page_size: 2, limits: [:spaced("seller", 2)] }
  expect all_pages(ranked("a1 a2 b1 b2 c1 c2"), rules) == "a1 b1 | c1 a2 | b2 c2"
}

test "an entry counts toward a limit even once it's no longer a candidate" {
  limit = each(Limit.in_total("seller", 1), :spaced("seller", 1))
  rules = Rules { page_size: 1, limits: [limit] }
  first = next_page(ranked("a1 a2 b1"), rules, unrelated)
  expect ids(next_page(ranked("a2 b1"), rules, unrelated, first.next)) == "b1"
}

test "a cap is broken when nothing fits, and the page says so" {
  cap = Limit.per_page("seller", 1)
  page = next_page(ranked("a1 a2 b1"), Rules { limits: [cap] }, unrelated)
  expect ids(page) == "a1 b1 a2"
  expect page.breaches == [Breach { position: 2, id: "a2", limit: cap, group: "a" }]
}

test "spacing gives way before a cap does" {
  spacing = Limit.spaced("category", 1)
  rules = Rules { page_size: 2, limits: [spacing, :per_page("seller", 1)] }
  page = next_page(ranked("a1 a2 b1"), rules, unrelated)
  expect ids(page) == "a1 b1"
  expect page.breaches == [Breach { position: 1, id: "b1", limit: spacing, group: "1" }]
}

test "what has to go over a cap is shared among the groups" {
  rules = Rules { limits: [:in_total("seller", 1)] }
  expect all_pages(ranked("a1 a2 a3 b1 b2 b3"), rules) == "a1 b1 a2 b2 a3 b3"
}

test "when nothing fits, fewer broken limits win over score, however far over they go" {
  (seller, category) = each(
    (Limit.in_total("seller", 1), Limit.in_total("category", 1)),
    (Limit.spaced("seller", 9), Limit.spaced("category", 9)),
  )
  first = next_page(ranked("a1 a2 a3 b4"), Rules {}, unrelated)

  // b4x goes over two limits by one each, and a5 goes over one by three.
  rules = Rules { page_size: 1, limits: [seller, category] }
  expect ids(next_page(ranked("b4x a5"), rules, unrelated, first.next)) == "a5"
}

test "when nothing fits, variety still decides between those that fit as badly" {
  rules = Rules { variety: 9.0, limits: [:in_total("category", 1)] }
  expect all_pages(ranked("a1 a1x b1"), rules) == "a1 b1 a1x"
}

test "no amount of variety breaks a limit" {
  rules = Rules { page_size: 2, variety: 1e300, limits: [:per_page("category", 1)] }
  expect all_pages(ranked("a1 b1 a2"), rules) == "a1 a2 | b1"
}

test "a limit doesn't apply to a candidate that lacks its facet" {
  rules = Rules { limits: [:per_page("category", 0)] }
  expect all_pages(ranked("a1 b c"), rules) == "b c a1"
}

test "a candidate counts toward each of its groups, and once toward one that it repeats" {
  var candidates = ranked("a1 b1 a2 a3 b2 c1")
  candidates[0].groups.extend([("seller", "b"), ("seller", "a")])
  expect all_pages(candidates, Rules { limits: [:per_page("seller", 2)] }) == "a1 b1 a2 c1 a3 b2"
}

test "the smallest and largest limits change nothing" {
  limits = [Limit.spaced("seller", 0), :per_page("seller", 1 << 56), :in_total("seller", 1 << 56)]
  page = next_page(ranked("a1 a2 b1"), Rules { limits }, unrelated)
  expect ids(page) == "a1 a2 b1" and page.breaches.is_empty()
}

test "a gap can be longer than the list" {
  expect all_pages(ranked("a1 a2 b1"), Rules { limits: [:spaced("seller", 1 << 56)] }) == "a1 b1 a2"
}

test "an entry counts as it was shown, even if its groups have changed since" {
  var candidates = search("a1 90, a2 85, b1 80")
  rules = Rules { page_size: 1, limits: [:in_total("seller", 1)] }
  first = next_page(candidates, rules, unrelated)
  expect ids(first) == "a1"

  candidates[0].groups[0] = ("seller", "b")
  expect describe(next_page(candidates, rules, unrelated, first.next))
    == ["b1", "a2 from 1 would break 1 per seller in total (a)"]
}

test "there's no looking ahead, so a limit may be broken that another order would keep" {
  spacing = Limit.spaced("seller", 1)
  page = next_page(search("b1 90, a1 80, a2 70"), Rules { limits: [spacing] }, unrelated)
  expect ids(page) == "b1 a1 a2" and page.demotions == []
  expect page.breaches == [Breach { position: 2, id: "a2", limit: spacing, group: "a" }]
}

test "facets and groups are compared exactly as they're spelled" {
  (facet, seller_of_a2) = each(("Seller", "a"), ("seller", "A"))
  var candidates = search("a1 3, a2 2, b1 1")
  candidates[1].groups[0] = ("seller", seller_of_a2)
  expect describe(next_page(candidates, Rules { limits: [:in_total(facet, 1)] }, unrelated))
    == ["a1 a2 b1"]
}
