// Finds the few candidates that a position concerns. A long page would take minutes if each
// position visited all that have been passed over.
//
// Each position has two questions for the queue. The first is who may win it.
// - A candidate that's held for a seat never competes. The free ones all start as *bidders*.
// - With variety off, a bidder that has lost a position, and that a cap has no room for, is
//   *parked*. It can't win while any bidder fits the caps, because a full cap stays full. Once no
//   bidder does, all are unparked.
//
// The second is who gets a new reason for losing it. A pick *passes* those that are more relevant,
// but most of them already have all the reasons that it would give.
// - A held candidate is passed only once. Of the picks that are at their seats, only the first
//   passes a free candidate. The rest of this list is about the picks that aren't.
// - A bidder is passed by each of them, since its charge and resemblance keep changing.
// - A parked candidate only gets a new reason when another of its buckets fills, so it *watches*
//   those. After each position, the buckets that may have filled are *stirred*. The next pick
//   passes the watchers of those that really are full, and they stop watching them.

part of varied

// A free candidate is either a bidder or parked.
type Standing = shown | held | free

// The candidates that are yet to be shown. Its lists of indexes have the most relevant first.
type Queue {
  // All that were waiting when the page began. A "rank" is a place in this list.
  ranking: List<Size>,
  // These two have an item for each index.
  ranks: List<Size>,
  standings: List<Standing>,
  // Picks come from near the front, so taking one out of a List would move all the rest.
  bidders: Deque<Size>,
  // These are more relevant than all the bidders.
  parked: List<Size> = [],
  // For a bucket, the candidates that were parked without having it as a reason.
  watchers: Map<Size, List<Size>> = Map(),
  // The buckets that may have filled since the watchers were last looked at.
  stirred: List<Size> = [],
  // The greatest rank that has been picked, and the greatest that was picked at its seat.
  deepest_pick: Size = 0,
  deepest_pin: Size = 0,
}
  claim @standings.size == @ranks.size
  claim every rank, index in @ranking { index < @ranks.size and @ranks[index] == rank }
  claim every index, rank in @ranks {
    @standings[index] == :shown or (rank < @ranking.size and @ranking[rank] == index)
  }
  claim every index in @bidders { @has(index) }
  claim every index in @parked { @has(index) }
  claim every index, standing in @standings { (standing == :free) == @is_free(index) }
  claim @is_in_order(@parked) and @is_in_order(@bidders.items())
  claim every early in @parked {
    every late in @bidders { @ranks[early] < @ranks[late] }
  }
  claim every _, indexes in @watchers {
    every index in indexes { index < @ranks.size }
  }

fn Queue.new(take ranking: List<Size>, seats: [Size?]) -> Queue {
  proved require every index in ranking { index < seats.size }
  proved require every a in 0..ranking.size {
    every b in 0..a { ranking[a] != ranking[b] }
  }

  claim never panics
  claim result.ranking == old ranking and result.lists(old ranking, seats)
  claim result.parked.is_empty() and result.stirred.is_empty()
  claim result.deepest_pick == 0 and result.deepest_pin == 0

  var ranks = List<Size>.filled(seats.size, 0), standings = List.filled(seats.size, Standing.shown)
  var bidders = List<Size>()
  bidders.reserve(ranking.size)
  for rank, index in ranking {
    invariant every other in 0..seats.size {
      standings[other] == :shown or (ranks[other] < rank and ranking[ranks[other]] == other)
    }

    invariant every other in 0..seats.size {
      (standings[other] == :free) == bidders.has(other)
        and (standings[other] == :shown or (standings[other] == :free) == (seats[other] is none))
    }

    ranks[index] = rank
    standings[index] = if seats[index] is none { :free } else { :held }
    if seats[index] is none { bidders.push(index) }
  }

  Queue { ranking, ranks, standings, bidders: Deque.of(bidders) }
}

fn Queue.remove(edit self, index: Size) {
  proved require @has(index), not @parked.has(index)

  claim @has_removed(old self, index)

  if replace(edit @standings[index], :shown) == :held { return }

  var slot = 0
  while @bidders[slot] != index {
    invariant 0 <= slot and any at in slot..@bidders.size { @bidders[at] == index }
    decreases @bidders.size - slot

    slot += 1
  }

  @bidders.remove(slot)
}

// Parks the first bidders, for as long as they have been passed over and a cap has no room for
// them. That's only safe while the best bid fits the caps.
fn Draft.park_behind(edit self, best: Bid) {
  proved require @is_queued()

  claim @is_queued()
  claim best.strain.caps == 0 or @queue.parked == old @queue.parked

  // With variety on, the likeness is asked about those that don't fit too, and may fail. Parking
  // them would change which calls are refused.
  if best.strain.caps != 0 or @variety > 0.0 { return }

  while @queue.bidders.first() is some(index) {
    invariant @is_queued()
    decreases @queue.bidders.size

    setback = @setbacks[index] else break
    if @strain(index).caps == 0 { break }

    @queue.park_first(@tally.buckets_of[index], setback.full_buckets)
  }
}

// It watches those of its buckets that aren't among its reasons yet.
fn Queue.park_first(edit self, buckets: [Size], reasons: [Size]) {
  proved require not @bidders.is_empty()

  claim @parked == old @parked + [(old @bidders)[0]] and @bidders.size == old @bidders.size - 1
  claim every index: Size { @is_free(index) == (old self).is_free(index) }
  claim every number in @stirred { (old @stirred).has(number) or buckets.has(number) }

  index = @bidders.remove(0)
  @parked.push(index)
  for number in buckets {
    if reasons.has(number) { continue }
    @watchers.get_or_insert(number, []).push(index)
    @stirred.push(number)
  }
}

// Unless the best bid fits the caps, a parked candidate may do better, so they all bid again.
// Returns whether that brought any back.
fn Queue.unpark_for(edit self, best: Bid?) -> Bool {
  claim @parked.is_empty() or (best is some(bid) and bid.strain.caps == 0)
  claim if result { @parked.is_empty() } else { identical(self, old self) }
  claim every index: Size { @is_free(index) == (old self).is_free(index) }

  if @parked.is_empty() or (best is some(bid) and bid.strain.caps == 0) { return false }
  while @parked.pop() is some(index) { @bidders.push_front(index) }

  true
}

// Stirs each bucket that had room at the last position, and may have none at the next. Either it
// has the candidate that was just placed, or a seat of its group has come within the gap.
fn Draft.stir(edit self, placed: Size) {
  proved require @is_queued(), placed < @candidates.size

  claim @is_queued()

  if @queue.watchers.is_empty() { return }

  @queue.stirred.extend(@tally.buckets_of[placed])

  // A cap counts the same seats all down the page. A gap looks ahead, and its reach has just moved
  // on by one position. All the nearer seats were within it already, so only the farthest is new.
  // The seats themselves only move when nothing is parked.
  for limit in @tally.limits {
    :spaced(_, gap) = limit else continue
    farthest_in_gap = @shown.size + gap
    if @seating.holders.get(farthest_in_gap) is some(held) {
      @queue.stirred.extend(@tally.buckets_of[held])
    }
  }
}

// Returns the candidates that may get a new reason when the next position goes to the winner. Any
// other that's more relevant has all its reasons from an earlier position.
fn Draft.losers_to(edit self, winner: Size) -> List<Size> {
  proved require @is_queued(), @waiting.has(winner)

  claim every index in result { @is_ahead(index, winner) }
  claim if winner == @waiting[0] { result.is_empty() }
  claim every index in @waiting {
    if @setbacks[index] is none and not result.has(index) {
      not @is_ahead(index, winner) and @queue.is_unpassed(index)
    }
  }

  claim @is_listed()

  proof ranks_are_real(self)
  rank = @queue.ranks[winner]
  var losers = List<Size>()
  @queue.pass_held(edit losers, rank)
  if @seating.seats[winner] == @shown.size {
    @queue.pass_by_pin(edit losers, rank)
  } else {
    @queue.pass_watchers(edit losers, rank, @tally, @shown.size)
    @queue.pass_bidders(edit losers, rank)
  }

  prove losers.is_empty() or @is_ahead(losers[0], winner)
  losers
}

// A held candidate's only reason is its own pin, so it's passed just once.
fn Queue.pass_held(edit self, edit losers: List<Size>, rank: Size) {
  proved require rank < @ranking.size

  claim @adds_only_ahead(old losers, losers, rank) and @deepest_pick == max(old @deepest_pick, rank)
  claim every index, standing in @standings {
    if standing == :held and old @deepest_pick <= @ranks[index] < rank { losers.has(index) }
  }

  for at in @deepest_pick..rank {
    if @standings[@ranking[at]] == :held { losers.push(@ranking[at]) }
  }

  @deepest_pick = max(@deepest_pick, rank)
}

// Being behind a pinned item is one reason however often it happens, so only the first pin counts.
fn Queue.pass_by_pin(edit self, edit losers: List<Size>, rank: Size) {
  proved require rank < @ranking.size

  claim @adds_only_ahead(old losers, losers, rank) and @deepest_pin == max(old @deepest_pin, rank)
  claim every index, own in @ranks {
    if @has(index) and old @deepest_pin <= own < rank { losers.has(index) }
  }

  for at in @deepest_pin..rank {
    if @standings[@ranking[at]] != :shown { losers.push(@ranking[at]) }
  }

  @deepest_pin = max(@deepest_pin, rank)
}

// A parked candidate is only passed again when another of its buckets has no room. A watcher may
// have been unparked since, and even shown.
fn Queue.pass_watchers(
  edit self,
  edit losers: List<Size>,
  rank: Size,
  tally: Tally,
  position: Size,
) {
  proved require every number in @stirred { number < tally.buckets.size }

  claim @adds_only_ahead(old losers, losers, rank) and @stirred.is_empty()

  for number in @stirred {
    invariant @adds_only_ahead(old losers, losers, rank)

    if tally.excess(number, position, Window.with_seats()) <= 0 { continue }
    watching = @watchers.swap_remove(number) else continue
    for index in watching {
      if @standings[index] != :shown and @ranks[index] < rank { losers.push(index) }
    }
  }

  @stirred.clear()
}

fn Queue.pass_bidders(self, edit losers: List<Size>, rank: Size) {
  claim @adds_only_ahead(old losers, losers, rank)
  claim every index in @bidders { @ranks[index] >= rank or losers.has(index) }

  for index in @bidders {
    if @ranks[index] >= rank { break }
    losers.push(index)
  }
}
