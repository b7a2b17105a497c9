// Shows that the concessions by the preferences' tally are those of the entries.

part of varied

// What a bucket says of the next position is true of the entries.
proof fn concession_is_real<Item: Owned>(
  tally: Tally,
  number: Size,
  group: Group,
  shown: [Candidate<Item>],
  seats: Map<Size, Size>,
  candidates: [Candidate<Item>],
  lookback: Size?,
) {
  spec forgotten = forgotten_count(shown.size, lookback)

  require tally.counts(shown, seats, candidates),
    tally.start <= shown.size,
    number < tally.buckets.size
  require tally.buckets[number].limit.is_about(group.0), tally.buckets[number].group == group.1

  claim tally.over_earlier_by(number, forgotten, shown.size)
    == max(conceded(tally.buckets[number].limit, group, shown, tally.start, lookback), 0)

  bucket = tally.buckets[number]
  if bucket.limit is :spaced(_, _) {
    if shown.find_last_where(entry => entry.groups.has(group)) is some(nearest) {
      prove bucket.positions.has(nearest)
    }
  } else {
    from: Size = if bucket.limit is :per_page(_, _) {
      max(tally.start, forgotten)
    } else {
      forgotten
    }

    count_in_range(
      bucket.positions,
      from,
      shown.size,
      at => 0 <= at < shown.size and shown[at].groups.has(group),
    )
  }
}

// The concession is the one that a bucket makes for the candidate at the next position.
spec fn Draft.is_concession_of(self, concession: Concession, index: Size, number: Size) -> Bool {
  index < @candidates.size
    and number < @pricing.tally.buckets.size
    and concession.position == @shown.size
    and concession.id == @candidates[index].id
    and identical(
      concession.preference,
      @pricing.preferences[@pricing.tally.buckets[number].limit_number],
    )
    and concession.group == @pricing.tally.buckets[number].group
    and concession.amount == @pricing.tally.over_earlier_by(number, @forgotten, @shown.size)
    and concession.amount > 0
}

// These are the concessions of just these buckets.
spec fn Draft.are_concessions_of(
  self,
  concessions: [Concession],
  index: Size,
  numbers: [Size],
) -> Bool {
  (every concession in concessions {
    any number in numbers { @is_concession_of(concession, index, number) }
  })
    and every number in numbers {
      if @pricing.tally.over_earlier_by(number, @forgotten, @shown.size) > 0 {
        any concession in concessions { @is_concession_of(concession, index, number) }
      }
    }
}

proof fn concessions_are_real<Item: Owned>(draft: Draft<Item>, index: Size, added: [Concession]) {
  require index < draft.candidates.size
  require draft.are_concessions_of(added, index, draft.pricing.tally.buckets_of[index])

  spec entry = draft.candidates[index]
  spec preferences = draft.pricing.preferences
  claim every concession in added {
    is_real_concession(
      concession, preferences, entry, draft.shown, draft.tally.start, draft.lookback,
    )
  }

  claim are_conceded(added, preferences, entry, draft.shown, draft.tally.start, draft.lookback)

  tally = draft.pricing.tally
  prove tally.lists(draft.pricing.tally.buckets_of[index], entry.groups)
  prove every number, bucket in tally.buckets {
    every group in entry.groups {
      if bucket.limit.is_about(group.0) and bucket.group == group.1 {
        tally.over_earlier_by(number, draft.forgotten, draft.shown.size)
          == max(conceded(bucket.limit, group, draft.shown, draft.tally.start, draft.lookback), 0)
      }
    }
  } by {
    concession_is_real(
      tally, number, group, draft.shown, draft.seating.holders, draft.candidates, draft.lookback,
    )
  }
}

proof fn concessions_grow<Item: Owned>(
  concessions: [Concession],
  added: [Concession],
  preferences: [Preference],
  shown: [Candidate<Item>],
  entry: Candidate<Item>,
  start: Size,
  lookback: Size?,
) {
  require start <= shown.size, are_concessions(concessions, preferences, shown, start, lookback)
  require every concession in added {
    is_real_concession(concession, preferences, entry, shown, start, lookback)
  }

  require are_conceded(added, preferences, entry, shown, start, lookback)
  claim are_concessions(concessions + added, preferences, shown + [entry], start, lookback)
}
