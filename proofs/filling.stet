// The stages of the proof of `Draft.fill`. Each gathers lemmas from the other files.

part of varied

// The winner may take the position. Each promise about pins, limits and plain order that holds of
// the entries so far will hold with the winner after them.
proof fn winner_keeps_promises<Item: Owned>(draft: Draft<Item>, usual: Size, winner: Size) {
  require draft.is_listed(), draft.is_seated(), draft.is_usual(usual), draft.replaces(winner, usual)
  require not draft.is_free(usual) or draft.queue.parked.is_empty() or draft.fits_caps(usual)
  require not draft.is_free(usual) or draft.is_least_strained(usual)

  spec setting = draft.setting()
  spec entry = draft.candidates[winner]
  claim winner == usual or (draft.saves_caps(winner) and draft.queue.parked.is_empty())
  claim not draft.queue.parked.has(winner)
  claim if setting.are_sound(draft.shown) { setting.are_sound(draft.shown + [entry]) }
  claim if winner == draft.waiting[0]
      and are_most_relevant(draft.shown, draft.candidates, draft.tally.start) {
    are_most_relevant(draft.shown + [entry], draft.candidates, draft.tally.start)
  }

  choice_may_go(draft, usual, winner)
  savers_find_none_parked(draft, usual, winner)
  choice_is_due(draft, usual, winner)
  choice_is_unavoidable(draft, usual, winner)
  choice_is_spread(draft, winner)
  choice_is_fair(draft, winner)
  plain_order_grows(draft)
}

// The same goes for the promises about worth and reasons. They have a lemma of their own, since the
// prover sets aside any lemma that takes a likeness when that likeness has side effects.
proof fn winner_keeps_worth<Item: Owned, E>(
  draft: Draft<Item>,
  winner: Size,
  likeness: fn(Item, Item) -> F64 fails E,
) {
  require draft.waiting.has(winner), draft.is_seated()

  spec setting = draft.setting()
  spec entry = draft.candidates[winner]
  claim if draft.wins(winner, likeness) and setting.are_best(draft.shown, likeness) {
    setting.are_best(draft.shown + [entry], likeness)
  }

  claim if draft.has_true_setbacks(draft.shown, likeness) {
    draft.has_true_setbacks(draft.shown + [entry], likeness)
  }

  choice_is_best(draft, winner, likeness)
  setbacks_stay_true(draft, entry, likeness)
}

// Once the losers are passed over, just those that the winner or an earlier pick overtakes have a
// setback.
proof fn losers_are_noted<Item: Owned>(
  earlier: [Setback?],
  draft: Draft<Item>,
  losers: [Size],
  winner: Size,
) {
  require draft.waiting.has(winner),
    are_passed_over(losers, earlier, draft.setbacks, draft.shown.size)
  require every index in losers { draft.is_ahead(index, winner) }
  require every index in draft.waiting {
    earlier[index] is not none or losers.has(index) or not draft.is_ahead(index, winner)
  }

  spec entry = draft.candidates[winner]
  spec start = draft.tally.start
  claim if are_noted(earlier, draft.candidates, draft.shown, start) {
    are_noted(draft.setbacks, draft.candidates, draft.shown + [entry], start)
  } by {
    notes_grow(earlier, draft.setbacks, losers, draft.candidates, draft.shown, entry, start)
  }
}

// The resemblances and the setbacks are as true after the winner is placed as they were before.
proof fn records_outlast_pick<Item: Owned, E>(
  earlier: Draft<Item>,
  draft: Draft<Item>,
  winner: Size,
  likeness: fn(Item, Item) -> F64 fails E,
) {
  require winner < earlier.candidates.size,
    identical(draft.shown, earlier.shown + [earlier.candidates[winner]])
  require draft.tally.extends(earlier.tally), draft.pricing.tally.extends(earlier.pricing.tally)
  require identical(draft.setting(), earlier.setting()),
    identical(draft.setbacks, earlier.setbacks),
    identical(draft.resemblances, earlier.resemblances)

  claim if earlier.knows(likeness) { draft.knows(likeness) }
  claim if earlier.has_true_setbacks(draft.shown, likeness) {
    draft.has_true_setbacks(draft.shown, likeness)
  }

  entry = earlier.candidates[winner]
  truth_lasts(draft.resemblances, draft.candidates, earlier.shown, entry, draft.lookback, likeness)
}
