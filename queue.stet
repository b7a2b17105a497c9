// Finds the few candidates that a position concerns. A long page would take minutes if each
// position visited all that have been passed over.

part of varied

// The candidates that are yet to be shown. Its lists of indexes have the most relevant first.
type Queue {
  // All that were waiting when the page began. A "rank" is a place in this list.
  ranking: List<Size>,
  // These two have an item for each index.
  ranks: List<Size>,
  is_waiting: List<Bool>,
  // The candidates that compete for a free position. Picks come from near the front, so taking one
  // out of a List would move all the rest.
  bidders: Deque<Size>,
  // Free candidates that are over a cap, and are more relevant than all the bidders. A cap never
  // gets room again while any free candidate fits the caps, so until then these can't win.
  parked: List<Size> = [],
  // For a bucket, the candidates that were parked without having it as a reason.
  watchers: Map<Size, List<Size>> = Map(),
  // The buckets that may have filled since the watchers were last looked at.
  stirred: List<Size> = [],
  // The greatest rank that has been picked, and the greatest that was picked at its seat.
  deepest_pick: Size = 0,
  deepest_pin: Size = 0,
}
  claim @is_waiting.size == @ranks.size
  claim every rank, index in @ranking { index < @ranks.size and @ranks[index] == rank }
  claim every index, rank in @ranks {
    not @is_waiting[index] or (rank < @ranking.size and @ranking[rank] == index)
  }

// A candidate that has a seat never bids.
fn Queue.new(take ranking: List<Size>, seats: [Size?]) -> Queue {
  var ranks = List<Size>.filled(seats.size, 0), is_waiting = List.filled(seats.size, false)
  var bidders = List<Size>()
  bidders.reserve(ranking.size)
  for rank, index in ranking {
    ranks[index] = rank
    is_waiting[index] = true
    if seats[index] is none { bidders.push(index) }
  }

  Queue { ranking, ranks, is_waiting, bidders: Deque.of(bidders) }
}

// Returns the candidates that may get a new reason when the next position goes to the winner. Any
// other that's more relevant has all its reasons from an earlier position.
fn Draft.losers_to(edit self, winner: Size) -> List<Size> {
  rank = @queue.ranks[winner]
  var losers = List<Size>()

  // A held candidate's only reason is its own pin.
  for index in @queue.ranking[min(@queue.deepest_pick, rank)..rank] {
    if @seating.seats[index] is not none { losers.push(index) }
  }

  @queue.deepest_pick = max(@queue.deepest_pick, rank)
  if @seating.seats[winner] == @shown.size {
    for index in @queue.ranking[min(@queue.deepest_pin, rank)..rank] {
      if @queue.is_waiting[index] { losers.push(index) }
    }

    @queue.deepest_pin = max(@queue.deepest_pin, rank)
    return losers
  }

  for number in @queue.stirred {
    if @tally.excess(number, @shown.size) <= 0 { continue }
    for index in @queue.watchers.swap_remove(number) else continue {
      if @queue.is_waiting[index] and @queue.ranks[index] < rank { losers.push(index) }
    }
  }

  @queue.stirred.clear()
  for index in @queue.bidders {
    if @queue.ranks[index] >= rank { break }
    losers.push(index)
  }

  losers
}

// Parks the first bidders, for as long as they have been passed over and are over a cap.
fn Draft.park(edit self) {
  while @queue.bidders.first() is some(index) {
    setback = @setbacks[index] else break
    if @strain(index).caps == 0 { break }

    for number in @buckets[index] {
      if setback.full_buckets.has(number) { continue }
      @queue.watchers.get_or_insert(number, []).push(index)
      @queue.stirred.push(number)
    }

    @queue.parked.push(index)
    @queue.bidders.pop_front()
  }
}

fn Queue.unpark(edit self) {
  while @parked.pop() is some(index) { @bidders.push_front(index) }
}

// A bucket only fills when a member is placed, or when a member's seat comes within its gap.
fn Draft.stir(edit self, placed: Size) {
  if @queue.watchers.is_empty() { return }

  @queue.stirred.extend(@buckets[placed])
  for limit in @tally.limits {
    if limit is :spaced(_, gap) and @seating.holders.get(@shown.size + gap) is some(held) {
      @queue.stirred.extend(@buckets[held])
    }
  }
}

fn Queue.remove(edit self, index: Size, is_bidder: Bool) {
  @is_waiting[index] = false
  if not is_bidder { return }

  var slot = 0
  while @bidders[slot] != index { slot += 1 }

  @bidders.remove(slot)
}
