// The package's promises about the lookback: worth and concessions depend on the recent entries,
// and on no others. They count back from the position for themselves, so they also check
// `forgotten_count`.

part of varied

// Whatever is put in place of the forgotten entries, a candidate is worth the same, and concedes
// the same.
pub proof fn forgotten_entries_cost_nothing<Item: Owned, E>(
  setting: Setting<Item>,
  count: Size,
  candidate: Candidate<Item>,
  before: [Candidate<Item>],
  changed: [Candidate<Item>],
  seats: Map<Size, Size>,
  likeness: fn(Item, Item) -> F64 fails E,
) {
  require setting.lookback == count, count <= before.size, changed.size == before.size
  require identical(before[before.size - count..], changed[before.size - count..])

  claim identical(
    setting.worth(candidate, before, seats, likeness),
    setting.worth(candidate, changed, seats, likeness),
  )

  claim every limit: Limit {
    every group: Group {
      conceded(limit, group, before, setting.start, count)
        == conceded(limit, group, changed, setting.start, count)
    }
  } by {
    concession_forgets(limit, group, before, changed, setting.start, count)
  }

  // Each group is as far over after either history.
  prove every limit: Limit {
    every group: Group {
      setting.overrun(limit, group, before, seats) == setting.overrun(limit, group, changed, seats)
    }
  }

  // So the charges are the same too.
  charges_agree(setting, setting, setting.preferences, candidate.groups, before, changed, seats)
}

// A candidate pays for all of its likeness to a recent entry, however far back that is.
pub proof fn recent_entries_count_in_full<Item: Owned, E>(
  setting: Setting<Item>,
  candidate: Candidate<Item>,
  before: [Candidate<Item>],
  at: Size,
  seats: Map<Size, Size>,
  likeness: fn(Item, Item) -> F64 fails E,
) {
  require candidate.score.is_finite(), 1 <= before.size - at <= (setting.lookback else before.size)

  spec found = likeness_of(candidate.item, before[at].item, likeness)

  require found > 0.0

  claim setting.worth(candidate, before, seats, likeness)
    <= candidate.score - setting.variety * found

  picks = recent(before, setting.lookback)
  penalty_grows(
    candidate.score,
    setting.variety,
    found,
    greatest_likeness(candidate.item, picks, likeness),
  )
  charge_keeps_order(
    marginal_relevance(candidate, setting.variety, picks, likeness),
    candidate.score - setting.variety * found,
    setting.charge(setting.preferences, candidate.groups, before, seats),
  )
}

// A lookback that reaches back to position 0 gives the same worth and concessions as none.
pub proof fn long_lookback_forgets_nothing<Item: Owned, E>(
  setting: Setting<Item>,
  count: Size,
  candidate: Candidate<Item>,
  before: [Candidate<Item>],
  seats: Map<Size, Size>,
  likeness: fn(Item, Item) -> F64 fails E,
) {
  require setting.lookback == count, count >= before.size

  spec without = Setting { ..setting, lookback: none }
  claim identical(
    setting.worth(candidate, before, seats, likeness),
    without.worth(candidate, before, seats, likeness),
  )

  claim every limit: Limit {
    every group: Group {
      conceded(limit, group, before, setting.start, count)
        == conceded(limit, group, before, setting.start, none)
    }
  }

  charges_agree(setting, without, setting.preferences, candidate.groups, before, before, seats)
}
