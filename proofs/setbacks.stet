// Shows that the setbacks are those of the candidates that were overtaken.

part of varied

// There's a setback for just the candidates that have been overtaken, from the first time.
spec fn are_noted<Item: Owned>(
  setbacks: [Setback?],
  candidates: [Candidate<Item>],
  shown: [Candidate<Item>],
  start: Size,
) -> Bool {
  opaque

  every index, noted in setbacks {
    (if noted is some(setback) {
      setback.position >= start and is_overtaken(candidates, index, shown, setback.position)
    } else {
      true
    })
      and every position in start..shown.size {
        if is_overtaken(candidates, index, shown, position) {
          noted is some(first) and first.position <= position
        }
      }
  }
}

spec fn Draft.has_notes(self) -> Bool { are_noted(@setbacks, @candidates, @shown, @tally.start) }

// These candidates have a setback now, which dates from this position unless they had one earlier.
// No other has changed.
spec fn are_passed_over(
  indexes: [Size],
  earlier: [Setback?],
  now: [Setback?],
  position: Int,
) -> Bool {
  now.size == earlier.size and every index in 0..now.size {
    if indexes.has(index) {
      now[index] is some(setback)
        and setback.position
          == (if earlier[index] is some(first) { Int(first.position) } else { position })
    } else {
      identical(now[index], earlier[index])
    }
  }
}

// A candidate without a seat needs one of these to be given a reason.
spec fn Setback.has_cause(self, buckets: [Size]) -> Bool {
  @is_behind_pin or @resemblance is not none or any number in @full_buckets { buckets.has(number) }
}

// A pick overtakes just those that are waiting ahead of it.
proof fn overtakes_those_ahead<Item: Owned>(draft: Draft<Item>, slot: Size) {
  require slot < draft.waiting.size
  claim every index in 0..draft.candidates.size {
    overtakes(draft.candidates[draft.waiting[slot]], draft.candidates, index, draft.shown)
      == draft.waiting[..slot].has(index)
  }
}

proof fn notes_grow<Item: Owned>(
  earlier: [Setback?],
  now: [Setback?],
  ahead: [Size],
  candidates: [Candidate<Item>],
  shown: [Candidate<Item>],
  entry: Candidate<Item>,
  start: Size,
) {
  require start <= shown.size,
    now.size == candidates.size,
    are_passed_over(ahead, earlier, now, shown.size)
  require every index in 0..candidates.size {
    overtakes(entry, candidates, index, shown) == ahead.has(index)
  }

  require are_noted(earlier, candidates, shown, start)
  claim are_noted(now, candidates, shown + [entry], start)

  prove every position in 0..=shown.size {
    identical((shown + [entry])[..position], shown[..position])
  }
}

// Whatever was overtaken on a page wasn't on an earlier one.
proof fn overtaken_were_unseen<Item: Owned>(
  candidates: [Candidate<Item>],
  shown: [Candidate<Item>],
  start: Size,
) {
  require start <= shown.size
  claim every position in start..shown.size {
    every index, candidate in candidates {
      if is_overtaken(candidates, index, shown, position) {
        not has_id(shown[..start], candidate.id)
      }
    }
  }
}
