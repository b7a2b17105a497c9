// Shows that what fits by the tally fits by the entries and the seats.

part of varied

spec fn Draft.setting(self) -> Setting<Item> {
  Setting {
    candidates: @candidates,
    limits: @tally.limits,
    variety: @variety,
    seats: @seating.holders,
    start: @tally.start,
    end: @tally.end,
    list_end: @list_end,
  }
}

proof fn room_is_real<Item: Owned>(draft: Draft<Item>, number: Size, group: Group) {
  require number < draft.tally.buckets.size
  require draft.tally.buckets[number].limit.is_about(group.0),
    draft.tally.buckets[number].group == group.1
  claim draft.tally.has_room(number, draft.shown.size)
    == draft.setting().has_room(draft.tally.buckets[number].limit, group, draft.shown)

  positions = draft.tally.buckets[number].positions
  seats = draft.seating.holders
  bucket_is_exact(draft.tally, number, group, draft.shown, seats, draft.candidates)
  count_in_range(
    positions,
    draft.tally.start,
    draft.tally.end,
    at => has_member(at, group, draft.shown, seats, draft.candidates),
  )
  count_in_range(
    positions,
    0,
    draft.list_end,
    at => has_member(at, group, draft.shown, seats, draft.candidates),
  )
  prove every at in positions { at < draft.list_end }
  prove positions.count(at => 0 <= at < draft.list_end) == positions.size
  cases draft.tally.buckets[number].limit
}

proof fn fit_is_real<Item: Owned>(draft: Draft<Item>, index: Size) {
  require index < draft.candidates.size
  claim draft.tally.fits_caps(draft.buckets[index], draft.shown.size)
    == draft.setting().fits_caps(draft.candidates[index].groups, draft.shown)
  claim draft.tally.fits_all(draft.buckets[index], draft.shown.size)
    == draft.setting().fits_all(draft.candidates[index].groups, draft.shown)

  prove draft.tally.lists(draft.buckets[index], draft.candidates[index].groups)
  prove every number, bucket in draft.tally.buckets {
    every group in draft.candidates[index].groups {
      if bucket.limit.is_about(group.0) and bucket.group == group.1 {
        draft.tally.has_room(number, draft.shown.size)
          == draft.setting().has_room(bucket.limit, group, draft.shown)
      }
    }
  } by {
    room_is_real(draft, number, group)
  }
}

proof fn broken_cap_is_real<Item: Owned>(draft: Draft<Item>, index: Size) {
  require index < draft.candidates.size
  claim draft.tally.breaks_a_cap(draft.buckets[index], draft.shown.size) == breaks_a_cap(
    draft.candidates[index].groups,
    draft.tally.limits,
    draft.shown,
    draft.tally.start,
  )

  prove draft.tally.lists(draft.buckets[index], draft.candidates[index].groups)

  breaches_are_real(draft, index)
}

proof fn choice_is_fair<Item: Owned>(draft: Draft<Item>, slot: Size) {
  require slot < draft.waiting.size,
    draft.seating.holders.has(draft.shown.size) or draft.is_fair_choice(slot)
  claim draft.setting().is_fair(draft.candidates[draft.waiting[slot]], draft.shown)

  fit_is_real(draft, draft.waiting[slot])
  if not draft.seating.holders.has(draft.shown.size) {
    setting = draft.setting()
    entry = draft.candidates[draft.waiting[slot]]
    prove every index, other in draft.candidates {
      if setting.is_free(index, draft.shown) {
        (not breaks_a_cap(entry.groups, setting.limits, draft.shown, setting.start)
            or breaks_a_cap(other.groups, setting.limits, draft.shown, setting.start))
          and (setting.fits_caps(entry.groups, draft.shown)
            or not setting.fits_caps(other.groups, draft.shown))
          and (setting.fits_all(entry.groups, draft.shown)
            or not setting.fits_all(other.groups, draft.shown))
      }
    } by {
      fit_is_real(draft, index)
      broken_cap_is_real(draft, index)
    }
  }
}

proof fn fairness_grows<Item: Owned>(
  setting: Setting<Item>,
  shown: [Candidate<Item>],
  entry: Candidate<Item>,
) {
  require setting.are_fair(shown), setting.is_fair(entry, shown)
  claim setting.are_fair(shown + [entry])
}

// The candidates that have seats are just those that are held, so the rule can do without seats.
proof fn fair_means_unavoidable<Item: Owned>(
  setting: Setting<Item>,
  rules: Rules,
  shown: [Candidate<Item>],
) {
  require setting.limits == rules.limits, setting.start <= shown.size, setting.are_fair(shown)
  require are_seats(setting.seats, setting.candidates, rules.pins, shown[..setting.start]),
    are_kept(setting.seats, setting.candidates, shown)
  claim every position in setting.start..shown.size {
    is_unavoidable(shown[position], setting.candidates, rules, shown[..position], setting.start)
  }
}

// If the next position is nobody's seat, there are fewer seats left than candidates.
proof fn some_candidate_is_free<Item: Owned>(draft: Draft<Item>) {
  require not draft.waiting.is_empty() and not draft.seating.holders.has(draft.shown.size)
  claim any index in draft.waiting { draft.is_free(index) }

  if every index in draft.waiting { not draft.is_free(index) } {
    pigeonhole_in_range(
      draft.waiting.items(),
      index => Int((draft.seating.seats.get(index) else none) else 0),
      draft.shown.size + 1,
      draft.list_end,
    )
  }
}
