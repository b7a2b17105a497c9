// Measures how far one more member of a group would go beyond a limit or a preference.
//
// There are two measures, which only differ for spacing. A limit goes by the *excess*, which is the
// members too many. A preference goes by the *overrun*, which is what README.md calls being over.
// Either one counts just the members in the window that it's given.

part of varied

// The positions in from..to, around the one that's being filled.
type Window { from: Size, to: Int }

// For choosing a candidate, the seats of the pins to come count as well as the entries. Only a
// preference leaves out forgotten entries.
inline fn Window.with_seats(forgotten: Size = 0) -> Window {
  Window { from: forgotten, to: Int.max_value() }
}

// For reporting, only the entries count. So of two that clash, it's the later one that's reported.
inline fn Window.before(position: Size, forgotten: Size = 0) -> Window {
  Window { from: forgotten, to: position }
}

// What a limit asks of an item at some position: at most `most` of its group in from..to.
type Span { from: Int, to: Int, most: Size }

// The part of the window that a limit looks at.
fn Tally.span(self, limit: Limit, position: Size, window: Window) -> Span {
  (from, to) = (window.from, window.to)
  match limit {
    :per_page(_, most) => Span { from: max(from, @start), to: min(to, @end), most }
    :in_total(_, most) => Span { from, to, most }
    :spaced(_, gap) => Span {
      from: max(from, position - gap),
      to: min(to, position + gap + 1),
      most: 1,
    }
  }
}

// How many members too many a bucket would have with one more at this position. It's 0 or less if
// there's room.
inline fn Tally.excess(self, number: Size, position: Size, window: Window) -> Int {
  proved require number < @buckets.size

  claim never panics
  claim result <= 1 << 57
  claim if window == Window.with_seats() { (result <= 0) == @has_room(number, position) }
  claim if window == Window.before(position) and @start <= position <= @end {
    (result > 0) == @is_broken(number, position)
  }

  bucket = @buckets[number]
  span = @span(bucket.limit, position, window)
  bucket.count_before(span.to) - bucket.count_before(span.from) + 1 - span.most
}

// How far over a bucket one more member at this position would be. For spacing, that's the items by
// which its nearest repeat falls short of the gap. It's 0 if there's room.
inline fn Tally.overrun(self, number: Size, position: Size, window: Window) -> Int {
  proved require number < @buckets.size, window.from <= position <= min(window.to, @end)

  claim never panics
  claim 0 <= result <= 1 << 57
  claim if window == Window.with_seats(window.from) {
    result == @over_by(number, window.from, position)
  }

  claim if window == Window.before(position, window.from) and @start <= position {
    result == @over_earlier_by(number, window.from, position)
  }

  bucket = @buckets[number]
  :spaced(_, gap) = bucket.limit else return max(@excess(number, position, window), 0)
  max(gap + 1 - bucket.distance_from(position, window), 0)
}

// How far the nearest member is from a position, on either side. It's the largest Int if the window
// has no member.
inline fn Bucket.distance_from(self, position: Size, window: Window) -> Int {
  proved require window.from <= position <= window.to

  claim result >= 0
  claim result == Int.max_value() or any at in @positions {
    window.from <= at < window.to and (at == position - result or at == position + result)
  }

  claim every at in @positions {
    not window.from <= at < window.to or at <= position - result or at >= position + result
  }

  next = @count_before(position)
  var distance = Int.max_value()
  if next > 0 and @positions[next - 1] >= window.from { distance = position - @positions[next - 1] }
  if next < @positions.size and @positions[next] < window.to {
    distance = min(distance, @positions[next] - position)
  }

  distance
}
