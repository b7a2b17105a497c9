import varied { Rules, next_page }
import ./helpers { describe, ids, pin, ranked, same_letter, scored, search }

fn order_with(variety: F64) -> Text {
  ids(next_page(ranked("a1 a2 a3 b1 b2 c1"), Rules { variety }, same_letter))
}

test order_with {
  0.0 => "a1 a2 a3 b1 b2 c1"
  1.0 => "a1 a2 a3 b1 b2 c1"  // Here a3 ties with b1, and is the more relevant.
  1.5 => "a1 a2 b1 a3 c1 b2"
  9.0 => "a1 b1 c1 a2 a3 b2"
}

test "an earlier page's entry counts toward resemblance, even once it's no longer a candidate" {
  rules = Rules { page_size: 1, variety: 9.0 }
  first = next_page(ranked("a1 a2 b1"), rules, same_letter)
  expect ids(next_page(ranked("a2 b1"), rules, same_letter, first.next)) == "b1"
}

test "a pin that's still to come doesn't count toward resemblance" {
  rules = Rules { variety: 20.0, pins: [pin(1, "a2")] }
  expect describe(next_page(search("a1 90, b1 85, a2 10"), rules, same_letter))
    == ["a1 a2 b1", "b1 from 1 is behind a pinned item"]
}

test "a negative likeness earns nothing" {
  page = next_page(ranked("a b c"), Rules { variety: 9.0 }, (item, _) => if item == "c" {
    -1.0
  } else {
    0.0
  })

  expect ids(page) == "a b c"
}

test "a penalty that overflows still loses nothing" {
  candidates = [scored("a1", 0.0), scored("a2", -F64.max_value()), scored("a3", -1.0)]
  page = next_page(candidates, Rules { variety: F64.max_value() }, (_, _) => F64.max_value())
  expect ids(page) == "a1 a3 a2"
}

test "no pair is compared twice, and a candidate that can't win isn't compared at all" {
  var pairs = List<Text>()
  _ = next_page(
    ranked("a1 a2 a3 b1 c1 d1 e1"),
    Rules { page_size: 3, variety: 9.0 },
    (item, earlier) => {
      pairs.push("{item}-{earlier}")
      same_letter(item, earlier)
    },
  )

  expect Set.of(pairs).size == pairs.size
  expect not pairs.any(pair => pair.contains("d1") or pair.contains("e1"))
}

test "a candidate is only compared until it's known to lose" {
  rules = Rules { page_size: 3, variety: 9.0 }
  first = next_page(ranked("a1 b1 c1"), rules, same_letter)
  var pairs = List<Text>()
  _ = next_page(ranked("c2 a2"), Rules { ..rules, page_size: 1 }, (item, earlier) => {
    pairs.push("{item}-{earlier}")
    same_letter(item, earlier)
  }, first.next)

  expect pairs == ["c2-a1", "c2-b1", "c2-c1", "a2-a1"]
}
