// Checks what a reader would see over a whole list, with no knowledge of how it was chosen.
import random
import varied { Candidate, Limit, Page, Preference, Rules, State, next_page }
import ./helpers { expect_same, read_to_end }
import ./worlds { nearness, random_candidates, random_rules, state_after }

fn order(pages: [Page<Int>]) -> List<Text> {
  pages.flat_map(page => page.entries.map(entry => entry.id))
}

test "every candidate is shown once, and every pin is either kept or reported" (seed: Int) {
  var rng = random.new(seed)
  for _ in 0..20 {
    candidates = random_candidates(edit rng)
    rules = random_rules(edit rng)
    pages = read_to_end(candidates, rules, nearness)
    ids = order(pages)
    expect ids.sorted() == candidates.map(candidate => candidate.id).sorted()
    for pin in rules.pins {
      can_be_kept = pin.position < ids.size and ids.has(pin.id)
      expect (ids.find(pin.id) == pin.position) == can_be_kept
      expect pages.all(page => page.missed_pins.any(missed => missed.pin == pin) != can_be_kept)
    }
  }
}

test "whatever ends up later than plain relevance would have it has been given a reason" (
  seed: Int,
) {
  var rng = random.new(seed)
  for _ in 0..20 {
    candidates = random_candidates(edit rng)
    pages = read_to_end(candidates, random_rules(edit rng), nearness)
    plain = candidates.sorted_by(candidate => -candidate.score).map(candidate => candidate.id)
    demotions = pages.flat_map(page => page.demotions)
    for position, id in order(pages) {
      if plain[..position].has(id) { expect demotions.any(demotion => demotion.id == id) }
    }

    expect demotions.all(demotion => not demotion.reasons.is_empty())
  }
}

fn fits_caps(
  candidate: Candidate<Int>,
  limits: [Limit],
  before: [Candidate<Int>],
  page_start: Int,
) -> Bool {
  candidate.groups.all(group => limits.all(limit => match limit {
    :per_page(facet, most) =>
      facet != group.0 or before[page_start..].count(other => other.groups.has(group)) < most
    :in_total(facet, most) =>
      facet != group.0 or before.count(other => other.groups.has(group)) < most
    :spaced(_, _) => true
  }))
}

fn is_pinned(candidate: Candidate<Int>, rules: Rules) -> Bool {
  rules.pins.any(pin => pin.id == candidate.id)
}

fn has_pin_within(list_size: Int, candidate: Candidate<Int>, rules: Rules) -> Bool {
  rules.pins.any(pin => pin.id == candidate.id and pin.position < list_size)
}

test "but for kept pins, a cap is broken only when nothing that's left fits, and is then reported" (
  seed: Int,
) {
  var rng = random.new(seed)
  for _ in 0..20 {
    candidates = random_candidates(edit rng)
    rules = random_rules(edit rng)
    pages = read_to_end(candidates, rules, nearness)
    list = pages.flat_map(page => page.entries)
    for page in pages {
      for position in page.start..page.start + page.entries.size {
        if has_pin_within(list.size, list[position], rules) { continue }

        fitting = list[position..]
          .filter(other => not has_pin_within(list.size, other, rules))
          .map(candidate => fits_caps(candidate, rules.limits, list[..position], page.start))
        is_reported = page.breaches.any(
          breach => breach.position == position and breach.limit is not :spaced(_, _)
        )
        expect fitting[0] == fitting.has(true)
        expect is_reported != fitting[0]
      }
    }
  }
}

test "with pins, a cap gives way only to a pin, or when nothing unpinned fits beside them" (
  seed: Int,
) {
  var rng = random.new(seed)
  for _ in 0..20 {
    candidates = random_candidates(edit rng)
    rules = random_rules(edit rng)
    pages = read_to_end(candidates, rules, nearness)
    list = pages.flat_map(page => page.entries)
    for page in pages {
      end = page.start + page.entries.size
      for position in page.start..end {
        is_reported = page.breaches.any(
          breach => breach.position == position and breach.limit is not :spaced(_, _)
        )
        expect is_reported != fits_caps(list[position], rules.limits, list[..position], page.start)
        if is_pinned(list[position], rules) { continue }

        // Pins past the end count at the last positions, even if they go on to save a cap.
        waiting = rules.pins
          .filter(pin => pin.position >= list.size)
          .sorted_by(pin => pin.position)
          .flat_map(pin => list[position..].filter(other => other.id == pin.id))
        later_room = list[end..].count(other => not has_pin_within(list.size, other, rules))
        on_page = max(waiting.size - later_room, 0)

        // The pins of later pages go in front, where only a cap in total counts them.
        later_pins =
          list[end..].filter(other => has_pin_within(list.size, other, rules)) + waiting[on_page..]
        members = later_pins
          + list[..position]
          + list[position..end].filter(other => has_pin_within(list.size, other, rules))
          + waiting[..on_page]
        fitting = list[position..]
          .filter(other => not is_pinned(other, rules))
          .map(other => fits_caps(other, rules.limits, members, later_pins.size + page.start))
        expect fitting[0] == fitting.has(true)
      }
    }
  }
}

test "without a cap per page, the page size doesn't change the order" (seed: Int) {
  var rng = random.new(seed)
  for _ in 0..20 {
    candidates = random_candidates(edit rng)
    var rules = random_rules(edit rng)
    rules.limits.retain(limit => limit is not :per_page(_, _))
    rules.preferences.retain(preference => preference.limit is not :per_page(_, _))
    expect order(read_to_end(candidates, rules, nearness))
      == order(read_to_end(candidates, Rules { ..rules, page_size: 99 }, nearness))
  }
}

test "at a price of 0, preferences change nothing but the concessions" (seed: Int) {
  var rng = random.new(seed)
  for _ in 0..20 {
    candidates = random_candidates(edit rng)
    rules = random_rules(edit rng)
    free = rules.preferences.map(preference => Preference { ..preference, price: 0.0 })
    tried = read_to_end(candidates, Rules { ..rules, preferences: free }, nearness)
    without = read_to_end(candidates, Rules { ..rules, preferences: [] }, nearness)
    expect tried.size == without.size
    for number, page in without {
      expect page.entries == tried[number].entries and page.demotions == tried[number].demotions
      expect page.breaches == tried[number].breaches and page.concessions == []
    }
  }
}

test "a limit that's also a preference is conceded just where it's breached" (seed: Int) {
  var rng = random.new(seed)
  for _ in 0..20 {
    var rules = random_rules(edit rng)
    rules.preferences = rules.limits.map(limit => Preference { limit, price: 0.5 })
    candidates = random_candidates(edit rng)
    for page in read_to_end(candidates, Rules { ..rules, lookback: none }, nearness) {
      expect page.concessions.map(over => (over.position, over.preference.limit, over.group))
        == page.breaches.map(breach => (breach.position, breach.limit, breach.group))
    }

    // The preference forgets and the limit doesn't, so here a breach may have no concession.
    for page in read_to_end(candidates, rules, nearness) {
      breached = page.breaches.map(breach => (breach.position, breach.limit, breach.group))
      for over in page.concessions {
        expect breached.has((over.position, over.preference.limit, over.group))
      }
    }
  }
}

test "a lookback that just reaches position 0 gives the same pages as none" (seed: Int) {
  var rng = random.new(seed)
  for _ in 0..20 {
    candidates = random_candidates(edit rng)
    rules = Rules { ..random_rules(edit rng), lookback: none }
    var state = State<Int>.new()
    for page in read_to_end(candidates, rules, nearness) {
      lookback = max(page.next.shown.size - 1, 0)
      expect_same(next_page(candidates, Rules { ..rules, lookback }, nearness, state), page)
      state = page.next
    }
  }
}

test "with no limits, it makes no difference what the forgotten entries were like" (seed: Int) {
  var rng = random.new(seed)
  for _ in 0..20 {
    candidates = random_candidates(edit rng)
    state = next_page(candidates, random_rules(edit rng), nearness).next
    lookback = rng.below(state.shown.size + 1)
    var changed = copy state.shown
    for edit entry in changed[..state.shown.size - lookback] {
      entry.item = rng.below(5)
      entry.groups = [("seller", "g{rng.below(3)}")]
    }

    rules = Rules { ..random_rules(edit rng), limits: [], lookback }
    expect_same(
      next_page(candidates, rules, nearness, state_after(changed)),
      next_page(candidates, rules, nearness, state),
    )
  }
}
