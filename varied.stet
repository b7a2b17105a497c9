// Reorders scored results so that each page balances relevance against repetition.

pub module

import json { Json }

// The code. Start at draft.stet, which fills the page.
part bidding, demotions, draft, limits, measures, past_the_end, pins, preferences, queue, ranking
part state, tally, variety

// The claims on the lookback, and the terms that all the public claims are written in.
part lookback_claims, terms, terms/demotions, terms/limits, terms/pins, terms/preferences
part terms/spacing, terms/variety

// The private lemmas, and the terms that only they and the private functions use.
part proofs/charging, proofs/conceding, proofs/counting, proofs/drafting, proofs/filling
part proofs/fitting, proofs/forgetting, proofs/queueing, proofs/room, proofs/saving, proofs/seating
part proofs/setbacks, proofs/spreading, proofs/worth

// One result that may be shown. The id says which results are the same from one page to the next.
// A higher score is more relevant. The item is the caller's own, and is what likeness compares.
pub data Candidate<Item: Owned> { id: Text, score: F64, item: Item, groups: List<Group> = [] }

// A facet and a value, such as ("seller", "Acme"). A candidate may have several values for a facet,
// and counts toward each. With none, that facet's limits don't apply to it.
pub type Group = (Text, Text)

// A limit applies to each of its facet's groups separately. The first two are the caps.
pub type Limit is Json =
  // At most this many of a group on each page.
  | per_page(facet: Text, most: Size)
  // At most this many of a group over all the pages.
  | in_total(facet: Text, most: Size)
  // At least this many other items between two of a group, even across a page break.
  | spaced(facet: Text, gap: Size)

Limit is Shown {
  fn text(self) -> Text {
    match self {
      :per_page(facet, most) => "{most} per {facet} on a page"
      :in_total(facet, most) => "{most} per {facet} in total"
      :spaced(facet, gap) => "a {facet} gap of {gap}"
    }
  }
}

// How much score a candidate loses for each member or item by which it's over a preference.
pub type Price = F64 where it >= 0.0 and it.is_finite()

// A limit that gives way at a price. A candidate is over a cap by the members too many that its
// group would have, and over spacing by the items that its nearest repeat falls short of the gap.
// It doesn't count entries that the lookback has forgotten. A price of 0 changes no order, but the
// page still reports the concessions.
pub data Preference { limit: Limit, price: Price }

// Puts a candidate at a position, whatever its score and the limits say. Positions count from 0,
// and run on across pages.
pub data Pin { position: Size, id: Text }

pub type PageSize = Int where it >= 1

// How much score a candidate loses for a likeness of 1 to a recent entry. 0 turns variety off.
pub type Variety = F64 where it >= 0.0 and it.is_finite()

pub data Rules is Json {
  page_size: PageSize = 10,
  variety: Variety = 0.0,
  limits: List<Limit> = [],
  preferences: List<Preference> = [],
  pins: List<Pin> = [],
  // How many of the entries just before a position are recent there, pinned or not, and across page
  // breaks. Variety and preferences forget older ones, but limits don't. With none, all are recent.
  lookback: Size? = none,
}

pub data Page<Item: Owned> {
  // The position of the first entry.
  start: Size,
  entries: List<Candidate<Item>>,
  // Every candidate that this page puts a less relevant one ahead of, most relevant first. It may
  // be further down the page, or still to come.
  demotions: List<Demotion>,
  // Every limit that an entry breaks, in order of position.
  breaches: List<Breach>,
  // Every preference that an entry is over, in order of position.
  concessions: List<Concession>,
  // Every pin, on any page, that wasn't kept or can't be with these candidates, in order of
  // position.
  missed_pins: List<MissedPin>,
  // How many of the candidates haven't been shown yet.
  remaining: Size,
  // Pass this to `next_page` to get the page after this one.
  next: State<Item>,
}

pub data Demotion is Json {
  id: Text,
  // The first position on the page that went to a less relevant candidate.
  position: Size,
  // All that held it back on this page. There's always at least one.
  reasons: List<Reason>,
}

pub type Reason is Json =
  // It's held back by its pin, which has this position. The list may end before that.
  | pinned_at(position: Size)
  // It would have been one too many of this group, counting the pins that are still to come.
  | would_break(limit: Limit, group: Text)
  // It lost on worth, and this preference charged it for this group there.
  | charged_for(preference: Preference, group: Text)
  // Variety helped it to lose, and the last time that it did, this was the most like it of the
  // entries that were recent there.
  | resembles(id: Text, likeness: F64)
  // A less relevant candidate was pinned ahead of it.
  | behind_pin

Reason is Shown {
  fn text(self) -> Text {
    match self {
      :pinned_at(position) => "is pinned at position {position}"
      :would_break(limit, group) => "would break {limit} ({group})"
      :charged_for(preference, group) => "is charged for {preference.limit} ({group})"
      :resembles(id, likeness) => {
        rounded = likeness.to_fixed(2)
        if rounded == "0.00" { "resembles {id} (under 0.01)" } else { "resembles {id} ({rounded})" }
      }
      :behind_pin => "is behind a pinned item"
    }
  }
}

// An entry that's one too many of its group, given the entries before it.
pub data Breach is Json { position: Size, id: Text, limit: Limit, group: Text }

// An entry that's over a preference by this amount, given the recent entries before it.
pub data Concession is Json {
  position: Size,
  id: Text,
  preference: Preference,
  group: Text,
  amount: Int,
}

pub data MissedPin is Json { pin: Pin, cause: PinMiss }

pub type PinMiss =
  // No candidate has the pin's id, so its position is filled like any other.
  | not_a_candidate
  // An earlier page had the item at this other position.
  | shown_at(position: Size)
  // An earlier page had something else at the position, so the item competes like any other.
  | position_passed
  // The list ends before the position, so the item comes as late as it can, or sooner to save a
  // cap.
  | too_few_results

// Why a page couldn't be made.
pub type Problem is Json =
  | duplicate_id(id: Text)
  | score_not_finite(id: Text)
  | likeness_not_finite(id: Text, earlier_id: Text)
  | position_pinned_twice(position: Size)
  | id_pinned_twice(id: Text)

Problem is Shown {
  fn text(self) -> Text {
    match self {
      :duplicate_id(id) => "two candidates have the id {id}"
      :score_not_finite(id) => "the score of {id} isn't finite"
      :likeness_not_finite(id, earlier_id) => "the likeness of {id} to {earlier_id} isn't finite"
      :position_pinned_twice(position) => "two pins have the position {position}"
      :id_pinned_twice(id) => "two pins have the id {id}"
    }
  }
}

// Returns the page that follows `after`, or the first page if that's left out. The candidates can
// be in any order, and may differ from those of earlier calls. Any that were already shown are
// skipped.
//
// `likeness` is given a candidate's item and then a recent entry's. It returns 0 or less if
// they're unrelated, and usually 1 if they're the same. It's only called for the pairs that matter.
// An answer that isn't finite is refused if the entry is on this page, and counts as 0 if an
// earlier page showed it.
pub fn next_page<Item: Owned + Copy, E>(
  candidates: [Candidate<Item>],
  rules: Rules,
  likeness: fn(Item, Item) -> F64 fails E,
  take after: State<Item> = State.new(),
) -> Page<Item> fails Problem | E {
  // Bad input is refused, and otherwise only `likeness` can make a call fail.
  spec is_valid =
    has_distinct_ids(candidates) and has_finite_scores(candidates) and are_consistent(rules.pins)

  claim if succeeds { is_valid }
  claim if is_valid and (rules.variety == 0.0 or is_always_finite(likeness)) { succeeds }

  // The caller can't take back what a reader has seen, so a call is never refused over that.
  claim if fails Problem.likeness_not_finite(_, earlier_id) {
    not has_id(old after.shown, earlier_id)
  }

  // The state is all the pages so far, and its type says that no id is in it twice.
  claim if succeeds {
    identical(result.next.shown, old after.shown + result.entries)
  }

  claim if succeeds {
    result.start == old after.shown.size and result.entries.size <= rules.page_size
  }

  // Nothing is made up, and nothing is lost.
  claim if succeeds {
    every entry in result.entries {
      any candidate in candidates { identical(entry, candidate) }
    }
  }

  claim if succeeds {
    result.entries.size == rules.page_size or result.remaining == 0
  }

  claim if succeeds {
    result.entries.size + result.remaining == unseen_count(candidates, old after.shown)
  }

  claim if succeeds {
    (result.remaining == 0)
      == every candidate in candidates { has_id(result.next.shown, candidate.id) }
  }

  // A pinned candidate that's still to be shown is at its position, if this page has that position.
  claim if succeeds {
    every pin in rules.pins {
      if is_unseen(pin.id, candidates, old after.shown)
          and result.start <= pin.position < result.next.shown.size {
        result.next.shown[pin.position].id == pin.id
      }
    }
  }

  // If a later page has the position, the candidate is kept for that page.
  claim if succeeds {
    every pin in rules.pins {
      if is_unseen(pin.id, candidates, old after.shown)
          and 0 <= pin.position - result.next.shown.size < result.remaining {
        not has_id(result.next.shown, pin.id)
      }
    }
  }

  // One whose pin is past the end of the list comes as late as it can. It comes sooner just when
  // that saves a cap, and no lower pin would.
  claim if succeeds { result.setting(candidates, rules).are_due(result.next.shown) }

  // The page reports each pin that can't be kept, with the true cause, and no other.
  claim if succeeds {
    are_missed(result.missed_pins, rules.pins, candidates, old after.shown)
  }

  // The page reports each limit that an entry breaks, given the entries before it, and no other.
  claim if succeeds {
    are_breaches(result.breaches, rules.limits, result.next.shown, result.start)
  }

  // The page reports each preference that an entry is over, and by how much, and no other. Only
  // recent entries count.
  claim if succeeds {
    are_concessions(
      result.concessions, rules.preferences, result.next.shown, result.start, rules.lookback,
    )
  }

  // A limit gives way only to a pin, or when no free candidate fits beside the pins.
  claim if succeeds {
    result.setting(candidates, rules).are_fair(result.next.shown)
  }

  // When spacing has to give, no free candidate that does as well on the caps would have stood
  // farther from its nearest repeat.
  claim if succeeds {
    result.setting(candidates, rules).are_spread(result.next.shown)
  }

  // Of the free candidates that fit, the entry has the greatest worth. So with variety off, none of
  // them outscores it by more than its own charge.
  claim if succeeds {
    result.setting(candidates, rules).are_best(result.next.shown, likeness)
      and (rules.variety > 0.0
        or result.setting(candidates, rules).are_within_charges(result.next.shown))
  }

  // Apart from pins that can be kept, an entry breaks a cap only if all that's left would too.
  claim if succeeds {
    result.setting(candidates, rules).are_unavoidable(result.next.shown)
  }

  // Just the candidates that a less relevant one is put ahead of are demoted, each with a reason.
  claim if succeeds {
    lists_all_overtaken(result.demotions, candidates, result.next.shown, result.start)
      and every demotion in result.demotions {
        is_explained(demotion, candidates, result.next.shown, result.start)
      }
  }

  // Each of those reasons is true.
  claim if succeeds {
    result.setting(candidates, rules).are_justified(result.demotions, result.next.shown, likeness)
  }

  // A reason that names a pin names one that the caller gave.
  claim if succeeds {
    every demotion in result.demotions { names_own_pin(demotion, rules.pins) }
  }

  // With everything turned off, each entry has the highest score of those that are left, and was
  // given before any that it ties with.
  claim if succeeds and rules.are_plain() {
    are_most_relevant(result.next.shown, candidates, result.start)
  }

  check_candidates(candidates)
  check_pins(rules.pins)
  var draft = Draft.new(candidates, rules, take after.shown)
  start = draft.shown.size
  spec setting = draft.setting()

  // The promises hold of an empty page. The second step is apart from the first, since the prover
  // sets it aside if the likeness has side effects.
  prove draft.is_sound()
  prove draft.is_sound_for(likeness)
  draft.fill_page(likeness)
  proof due_entries_keep_pins(setting, draft.shown)
  proof best_are_within_charges(setting, draft.shown, likeness)

  demotions = draft.demotions(rules.pins)
  proof given_reasons_are_true(draft, demotions, likeness)

  // If anything remains, the first that's waiting is a candidate that hasn't been shown.
  prove draft.waiting.is_empty() or not has_id(draft.shown, candidates[draft.waiting[0]].id)
  remaining = draft.remaining()
  Page {
    start,
    entries: copy draft.shown[start..],
    demotions,
    breaches: take draft.breaches,
    concessions: take draft.concessions,
    missed_pins: take draft.seating.missed,
    remaining,
    next: State { shown: take draft.shown },
  }
}
