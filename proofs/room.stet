// What a tally says about room. The code in measures.stet and limits.stet claims to work these out.

part of varied

// One more member of a bucket at this position would be within its limit.
spec fn Tally.has_room(self, number: Size, position: Int) -> Bool {
  number < @buckets.size and match @buckets[number].limit {
    :per_page(_, most) => @buckets[number].positions.count(at => @start <= at < @end) < most
    :in_total(_, most) => @buckets[number].positions.size < most
    :spaced(_, gap) => every at in @buckets[number].positions {
      at < position - gap or at > position + gap
    }
  }
}

// The bucket's members before this position already use up its limit.
spec fn Tally.is_broken(self, number: Size, position: Int) -> Bool {
  number < @buckets.size and match @buckets[number].limit {
    :per_page(_, most) => @buckets[number].positions.count(at => @start <= at < position) >= most
    :in_total(_, most) => @buckets[number].positions.count(at => 0 <= at < position) >= most
    :spaced(_, gap) =>
      @buckets[number].positions.count(at => max(position - gap, 0) <= at < position) >= 1
  }
}

spec fn Tally.is_full_cap(self, number: Size, position: Int) -> Bool {
  number < @buckets.size
    and @buckets[number].limit is not :spaced(_, _)
    and not @has_room(number, position)
}

spec fn Tally.full_cap_count(self, buckets: [Size], position: Int) -> Int {
  opaque

  buckets.count(number => @is_full_cap(number, position))
}

// Each cap that had no room in the earlier tally still has none.
spec fn Tally.stays_full(self, earlier: Tally) -> Bool {
  every number in 0..earlier.buckets.size {
    if earlier.is_full_cap(number, 0) { @is_full_cap(number, 0) }
  }
}

spec fn Tally.fits_caps(self, buckets: [Size], position: Int) -> Bool {
  every number in buckets {
    @has_room(number, position)
      or (number < @buckets.size and @buckets[number].limit is :spaced(_, _))
  }
}

spec fn Tally.fits_all(self, buckets: [Size], position: Int) -> Bool {
  every number in buckets { @has_room(number, position) }
}

// The members before this position already use up one of these buckets' caps.
spec fn Tally.has_broken_cap(self, buckets: [Size], position: Int) -> Bool {
  any number in buckets {
    @is_broken(number, position) and @buckets[number].limit is not :spaced(_, _)
  }
}

// The bucket is a spacing rule's, and has a member within both its gap and this distance.
spec fn Tally.has_repeat_within(self, distance: Int, number: Size, position: Int) -> Bool {
  number < @buckets.size
    and @buckets[number].limit is :spaced(_, gap)
    and any at in @buckets[number].positions {
      position - gap <= at <= position + gap and position - distance <= at <= position + distance
    }
}

spec fn Tally.is_closeness(self, closeness: Int, buckets: [Size], position: Int) -> Bool {
  opaque

  every distance: Size {
    (closeness >= -distance)
      == any number in buckets { @has_repeat_within(distance, number, position) }
  }
}

spec fn Tally.is_measured_by(self, strain: Strain, buckets: [Size], position: Int) -> Bool {
  strain.caps >= 0
    and strain.spacings >= 0
    and strain.excess >= 0
    and (strain.excess == 0) == (strain.caps == 0 and strain.spacings == 0)
    and (strain.caps == 0) == @fits_caps(buckets, position)
    and (strain.caps == 0 and strain.spacings == 0) == @fits_all(buckets, position)
    and (strain.caps > 0 or not strain.breaks_a_cap)
    and (strain.spacings > 0 or strain.closeness == Int.min_value())
    and (not @start <= position <= @end
      or strain.breaks_a_cap == @has_broken_cap(buckets, position))
}

// How far one more member of a bucket at this position would be over its limit, counting the
// recent members and the seats.
spec fn Tally.over_by(self, number: Size, forgotten: Int, position: Int) -> Int {
  opaque

  claim result >= 0

  if number >= @buckets.size { return 0 }
  positions = @buckets[number].positions
  match @buckets[number].limit {
    :per_page(_, most) =>
      max(positions.count(at => max(@start, forgotten) <= at < @end) + 1 - most, 0)
    :in_total(_, most) => max(positions.count(at => at >= forgotten) + 1 - most, 0)
    :spaced(_, gap) => shortfall(positions, gap, forgotten, position)
  }
}

spec fn has_one_at(positions: [Size], forgotten: Int, position: Int, distance: Int) -> Bool {
  any at in positions {
    at >= forgotten and (at == position - distance or at == position + distance)
  }
}

// By how many items the nearest of these positions that isn't forgotten falls short of the gap.
spec fn shortfall(positions: [Size], gap: Size, forgotten: Int, position: Int) -> Int {
  opaque

  claim 0 <= result <= gap + 1
  claim result == 0 or has_one_at(positions, forgotten, position, gap + 1 - result)
  claim every at in positions {
    at < forgotten or at <= position - (gap + 1 - result) or at >= position + (gap + 1 - result)
  }

  nearest = range_list(0, gap + 1)
    .find_where(distance => has_one_at(positions, forgotten, position, distance))
  bound = nearest else gap + 1
  prove every distance in 0..bound { not has_one_at(positions, forgotten, position, distance) } by {
    prove range_list(0, gap + 1)[distance] == distance
  }

  prove every at in positions {
    at < forgotten or at <= position - bound or at >= position + bound
  } by {
    prove at < forgotten or has_one_at(positions, forgotten, position, (at - position).abs())
  }

  gap + 1 - bound
}

// How far a member of a bucket at this position is over its limit, by the recent members before it.
spec fn Tally.over_earlier_by(self, number: Size, forgotten: Int, position: Int) -> Int {
  opaque

  if number >= @buckets.size { return 0 }
  positions = @buckets[number].positions
  match @buckets[number].limit {
    :per_page(_, most) =>
      max(positions.count(at => max(@start, forgotten) <= at < position) + 1 - most, 0)
    :in_total(_, most) => max(positions.count(at => forgotten <= at < position) + 1 - most, 0)
    :spaced(_, gap) => {
      nearest = positions.find_last_where(at => at < position) else return 0
      if positions[nearest] < forgotten { return 0 }
      max(gap + 1 - (position - positions[nearest]), 0)
    }
  }
}
