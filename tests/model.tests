// Compares the package with a slow model, which works everything out afresh at each position and
// calls none of the package's code.
import random
import varied {
  Breach, Candidate, Concession, Demotion, Limit, Page, Pin, Preference, Reason, Rules, State,
  next_page,
}
import ./worlds { nearness, random_candidates, random_rules, state_after }

type Result = Candidate<Int>

// The whole list, with a none for each position that's still open.
type Board { cells: List<Result?>, start: Int, rules: Rules }

data Expected {
  entries: List<Result> = [],
  breaches: List<Breach> = [],
  concessions: List<Concession> = [],
  // Each time that a candidate was passed over, with one reason.
  losses: List<Demotion> = [],
}

fn by_relevance(candidates: [Result], shown: [Result]) -> List<Result> {
  var left = candidates.filter(candidate => shown.all(earlier => earlier.id != candidate.id))
  var order = List<Result>()
  while left.find_where(a => left.all(b => a.score >= b.score)) is some(at) {
    order.push(left.remove(at))
  }

  order
}

fn pinned_board(shown: [Result], left: [Result], rules: Rules, start: Int) -> Board {
  var cells = shown.map(earlier => some(earlier))
  cells.grow_by(left.size, none)
  var homeless = List<Result>()
  for pin in rules.pins.sorted_by(pin => -pin.position) {
    result = left.first_where(result => result.id == pin.id) else continue
    if pin.position >= cells.size {
      homeless.push(result)
    } else if pin.position >= shown.size {
      cells[pin.position] = result
    }
  }

  for result in homeless {
    cells[cells.find_last_where(cell => cell is none) else panic("no room")] = result
  }

  Board { cells, start, rules }
}

// Each limit and group that a result would exceed at a position, and by how many, looking at the
// cells before `horizon`.
fn Board.excesses(self, result: Result, position: Int, horizon: Int) -> List<(Limit, Text, Int)> {
  var found = List<(Limit, Text, Int)>()
  for limit in @rules.limits {
    for (facet, group) in Set.of(result.groups) {
      var others = List<Int>()
      for at, cell in @cells[..horizon] {
        if at != position and cell is some(other) and other.groups.has((facet, group)) {
          others.push(at)
        }
      }

      (limited, excess) = match limit {
        :per_page(name, most) =>
          (name, others.count(at => @start <= at < @start + @rules.page_size) + 1 - most)
        :in_total(name, most) => (name, others.size + 1 - most)
        :spaced(name, gap) => (name, others.count(at => (at - position).abs() - 1 < gap))
      }

      if limited == facet and excess > 0 { found.push((limit, group, excess)) }
    }
  }

  found
}

fn Board.is_forgotten(self, at: Int, position: Int) -> Bool {
  @rules.lookback is some(count) and position - at > count
}

// Each preference and group that a result would be over at a position, and by how much, looking at
// the cells before `horizon` that aren't forgotten.
fn Board.overruns(
  self,
  result: Result,
  position: Int,
  horizon: Int,
) -> List<(Preference, Text, Int)> {
  var found = List<(Preference, Text, Int)>()
  for preference in @rules.preferences {
    for (facet, group) in Set.of(result.groups) {
      var others = List<Int>()
      for at, cell in @cells[..horizon] {
        if @is_forgotten(at, position) { continue }
        if cell is some(other) and other.groups.has((facet, group)) { others.push(at) }
      }

      items_between = others.map(at => (at - position).abs() - 1)
      (preferred, amount) = match preference.limit {
        :per_page(name, most) =>
          (name, others.count(at => @start <= at < @start + @rules.page_size) + 1 - most)
        :in_total(name, most) => (name, others.size + 1 - most)
        :spaced(name, gap) => (name, gap - (items_between.min() else gap))
      }

      if preferred == facet and amount > 0 { found.push((preference, group, amount)) }
    }
  }

  found
}

// The distance to the nearest item that shares a group with the result, within that facet's gap.
fn Board.nearest_repeat(self, result: Result, position: Int) -> Int? {
  var distances = List<Int>()
  for limit in @rules.limits {
    :spaced(facet, gap) = limit else continue
    for at, cell in @cells {
      other = cell else continue
      shares_a_group = result.groups.any(group => group.0 == facet and other.groups.has(group))
      if shares_a_group and 1 <= (at - position).abs() <= gap {
        distances.push((at - position).abs())
      }
    }
  }

  distances.min()
}

fn Board.breaks_a_cap(self, result: Result, position: Int) -> Bool {
  @excesses(result, position, position).any(excess => excess.0 is not :spaced(_, _))
}

// What goes at the position, given what would have if no cap needed saving.
fn Board.saving_caps(self, usual: Result, position: Int) -> Result {
  if @rules.pins.has(Pin { position, id: usual.id }) or not @breaks_a_cap(usual, position) {
    return usual
  }

  for pin in @rules.pins.sorted_by(pin => pin.position) {
    held = @cells[position..].filter_map(cell => cell).filter(result => result.id == pin.id)
    if pin.position >= @cells.size and held is [result] and not @breaks_a_cap(result, position) {
      return result
    }
  }

  usual
}

fn Board.misfit(self, result: Result, position: Int) -> (Bool, Int, Int, Int, Int) {
  breaks_a_cap = @breaks_a_cap(result, position)
  excesses = @excesses(result, position, @cells.size)
  spacings = excesses.count(excess => excess.0 is :spaced(_, _))
  room = @nearest_repeat(result, position) else Int.max_value()
  (breaks_a_cap, excesses.size - spacings, -room, spacings, excesses.sum(excess => excess.2))
}

fn Board.closest(self, result: Result, position: Int) -> (Text, F64) {
  var closest: (Text, F64) = ("", 0.0)
  for at, earlier in @cells[..position].filter_map(cell => cell) {
    if @is_forgotten(at, position) { continue }
    likeness = nearness(result.item, earlier.item)
    if at < @start and not likeness.is_finite() { continue }
    if likeness > closest.1 { closest = (earlier.id, likeness) }
  }

  closest
}

fn Board.worth(self, result: Result, position: Int) -> F64 {
  var worth = result.score - @rules.variety * @closest(result, position).1
  for (preference, _, amount) in @overruns(result, position, @cells.size) {
    worth -= preference.price * F64(amount)
  }

  worth
}

fn Board.reasons(self, loser: Result, winner: Result, position: Int) -> List<Reason> {
  if @cells.has(loser) {
    return @rules.pins.filter(pin => pin.id == loser.id).map(pin => Reason.pinned_at(pin.position))
  }

  if @cells[position] is not none { return [:behind_pin] }
  if @cells.has(winner) or @misfit(loser, position) > @misfit(winner, position) {
    return @excesses(loser, position, @cells.size)
      .map(((limit, group, _)) => Reason.would_break(limit, group))
  }

  var reasons = @overruns(loser, position, @cells.size)
    .filter(((preference, _, amount)) => preference.price * F64(amount) > 0.0)
    .map(((preference, group, _)) => Reason.charged_for(preference, group))
  (id, likeness) = @closest(loser, position)
  if @rules.variety * likeness > 0.0 { reasons.push(:resembles(id, likeness)) }
  reasons
}

fn model_page(candidates: [Result], rules: Rules, shown: [Result]) -> Expected {
  var left = by_relevance(candidates, shown), expected = Expected {}
  while expected.entries.size < rules.page_size and not left.is_empty() {
    position = shown.size + expected.entries.size
    board = pinned_board(shown + expected.entries, left, rules, shown.size)
    choices = left
      .filter(result => not board.cells.has(result))
      .sorted_by(result => (board.misfit(result, position), -board.worth(result, position)))

    winner = board.saving_caps(board.cells[position] else choices[0], position)
    rank = left.find(winner) else panic("it was shown twice")
    for loser in left[..rank] {
      for reason in board.reasons(loser, winner, position) {
        expected.losses.push(Demotion { id: loser.id, position, reasons: [reason] })
      }
    }

    for (limit, group, _) in board.excesses(winner, position, position) {
      expected.breaches.push(Breach { position, id: winner.id, limit, group })
    }

    for (preference, group, amount) in board.overruns(winner, position, position) {
      expected.concessions.push(Concession { position, id: winner.id, preference, group, amount })
    }

    expected.entries.push(left.remove(rank))
  }

  expected
}

// Only the last resemblance is reported, and every other reason is.
fn reported_reasons(losses: [Demotion]) -> List<Reason> {
  all = losses.flat_map(loss => loss.reasons)
  var kept = all.filter(reason => reason is not :resembles(_, _))
  if all.last_where(reason => reason is :resembles(_, _)) is some(last) { kept.push(last) }
  kept
}

// Replaces some of the items that were shown with one that nothing has a finite likeness to.
fn with_bad_items(state: State<Int>, edit rng: random.Rng) -> State<Int> {
  state_after(state.shown.map(entry => if rng.below(3) == 0 {
    Candidate { ..entry, item: -1 }
  } else {
    entry
  }))
}

fn checked_page(candidates: [Result], rules: Rules, state: State<Int>) -> Page<Int> {
  page = next_page(candidates, rules, nearness, state)
  expected = model_page(candidates, rules, state.shown)
  expect page.entries == expected.entries and page.breaches == expected.breaches
  expect page.concessions == expected.concessions
  expect page.next.shown == state.shown + page.entries
  expect page.remaining == by_relevance(candidates, page.next.shown).size

  losers = by_relevance(candidates, state.shown)
    .map(result => result.id)
    .filter(id => expected.losses.any(loss => loss.id == id))
  expect page.demotions.map(demotion => demotion.id) == losers
  for demotion in page.demotions {
    losses = expected.losses.filter(loss => loss.id == demotion.id)
    reasons = reported_reasons(losses)
    expect demotion.position == losses[0].position
    expect demotion.reasons.all(reason => reasons.has(reason))
      and reasons.all(reason => demotion.reasons.has(reason))
    expect demotion.reasons.all(
      reason => reason is :would_break(_, _) or demotion.reasons.count(each => each == reason) == 1
    )
  }

  page
}

test "pages agree with the model, as the candidates and the rules change" (seed: Int) {
  var rng = random.new(seed)
  for _ in 0..10 {
    var candidates = random_candidates(edit rng), rules = random_rules(edit rng)
    var state = State<Int>.new()
    for _ in 0..4 {
      state = checked_page(candidates, rules, state).next
      if rng.below(3) == 0 { candidates = random_candidates(edit rng) }
      if rng.below(4) == 0 { rules = random_rules(edit rng) }
      if rng.below(4) == 0 { state = with_bad_items(state, edit rng) }
    }
  }
}

test "a long page agrees with the model, while those that a cap holds back gather reasons" (
  seed: Int,
) {
  var rng = random.new(seed)
  for _ in 0..20 {
    candidates = random_candidates(edit rng)
    var rules = Rules { ..random_rules(edit rng), page_size: 8 + rng.below(7), variety: 0.0 }
    rules.limits.push(:in_total("seller", rng.below(2)))
    rules.limits.push(:spaced("tag", 1 + rng.below(2)))
    _ = checked_page(candidates, rules, State.new())
  }
}
