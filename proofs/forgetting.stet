// The lemmas behind the promises in lookback_claims.stet.

part of varied

proof fn concession_forgets<Item: Owned>(
  limit: Limit,
  group: Group,
  before: [Candidate<Item>],
  changed: [Candidate<Item>],
  start: Size,
  lookback: Size?,
) {
  require changed.size == before.size,
    identical(recent(before, lookback), recent(changed, lookback))
  claim conceded(limit, group, before, start, lookback)
    == conceded(limit, group, changed, start, lookback)
}

// A charge depends on the setting and the entries only by how far each group is over.
proof fn charges_agree<Item: Owned>(
  setting: Setting<Item>,
  other: Setting<Item>,
  preferences: [Preference],
  groups: [Group],
  before: [Candidate<Item>],
  changed: [Candidate<Item>],
  seats: Map<Size, Size>,
) {
  require every limit: Limit {
    every group: Group {
      setting.overrun(limit, group, before, seats) == other.overrun(limit, group, changed, seats)
    }
  }

  decreases preferences.size + groups.size

  claim every limit: Limit {
    setting.amount_over(limit, groups, before, seats)
      == other.amount_over(limit, groups, changed, seats)
  }

  claim identical(
    setting.charge(preferences, groups, before, seats),
    other.charge(preferences, groups, changed, seats),
  )

  if not groups.is_empty() {
    charges_agree(setting, other, preferences, groups[..groups.size - 1], before, changed, seats)
  }

  if not preferences.is_empty() {
    charges_agree(
      setting,
      other,
      preferences[..preferences.size - 1],
      groups,
      before,
      changed,
      seats,
    )
  }
}
