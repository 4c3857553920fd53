// Decides how a value is labeled, and which picks are left after a click on it.

import ./catalog { Listing }
import ./pick_lists {
  Locks, Pick, has_all, in_locked_rows, in_other_rows, is_one_per_row, kept_by, lost_by, matches,
  missing_from, only_locked, shared_with,
}
import ./ranking { exists_with, find_best, is_best }
import ./selection { prefer_available }

// What a value means together with the picks in the other rows:
// - `compatible`: they lead to an available combination.
// - `sold_out`: they exist together but aren't available, or that's so of just the locked ones.
// - `conflict`: they don't exist together, but the value is available if unlocked picks are given
//   up.
// - `blocked`: the value doesn't exist with the locked ones, so it can't be picked.
pub type Label = compatible | sold_out | conflict | blocked

// A click that's blocked leaves the picks as they were, and has the locked ones that are in the
// way.
pub data Click { label: Label, picks: List<Pick>, blocked_by: List<Pick> = [] }

// `offers` are the listings that have the clicked value.
pub fn click(offers: [Listing], picks: [Pick], locks: Locks, clicked: Pick) -> Click {
  require not offers.is_empty()
  proved require every offer in offers { has_all(offer, [clicked]) }

  claim is_right_label(result.label, offers, picks, locks, clicked)
  claim is_right_repair(result.picks, offers, picks, locks, clicked)
  claim are_in_the_way(result.blocked_by, offers, picks, locks, clicked)

  others = picks.filter(pick => pick.row != clicked.row)
  if offers.any(offer => offer.is_available and matches(offer, others)) {
    return Click { label: :compatible, picks: others + [clicked] }
  }

  if offers.any(offer => matches(offer, others)) {
    return Click { label: :sold_out, picks: others + [clicked] }
  }

  locked = only_locked(others, locks)
  best = best_offer(offers.filter(offer => matches(offer, locked)), others) else {
    nearest = best_offer(offers, locked) else never
    return Click { label: :blocked, picks, blocked_by: missing_from(nearest, locked) }
  }

  prove offers.has(best) and is_best(best, offers, :value(clicked), locked, others)
  Click {
    label: if best.is_available { :conflict } else { :sold_out },
    picks: shared_with(best, others) + [clicked],
  }
}

// Reading an offer's values is the slow part. So this doesn't look for the clicked value again, and
// only compares offers that are sold out if none is available.
fn best_offer(offers: [Listing], wanted: [Pick]) -> Listing? {
  claim if result is some(best) {
    offers.has(best) and is_best(best, offers, :anything, [], wanted)
  } else {
    offers.is_empty()
  }

  rivals = prefer_available(offers)
  rivals[try find_best(rivals, :anything, [], wanted)]
}

// The claims are written in terms of these definitions, which are never compiled.

pub spec fn is_available_with(listings: [Listing], others: [Pick], clicked: Pick) -> Bool {
  any listing in listings {
    clicked.is_in(listing) and has_all(listing, others) and listing.is_available
  }
}

pub spec fn is_compatible(listings: [Listing], picks: [Pick], clicked: Pick) -> Bool {
  is_available_with(listings, in_other_rows(picks, clicked.row), clicked)
}

pub spec fn is_blocked(listings: [Listing], picks: [Pick], locks: Locks, clicked: Pick) -> Bool {
  not exists_with(
    listings,
    :value(clicked),
    in_locked_rows(in_other_rows(picks, clicked.row), locks),
  )
}

pub spec fn is_right_label(
  label: Label,
  listings: [Listing],
  picks: [Pick],
  locks: Locks,
  clicked: Pick,
) -> Bool {
  others = in_other_rows(picks, clicked.row)
  is_conflict = not exists_with(listings, :value(clicked), others)
    and is_available_with(listings, in_locked_rows(others, locks), clicked)
  (label == :compatible) == is_compatible(listings, picks, clicked)
    and (label == :conflict) == is_conflict
    and (label == :blocked) == is_blocked(listings, picks, locks, clicked)
}

// Unless it's blocked, the click becomes the newest pick. The other rows keep their picks if those
// exist with it, and otherwise keep the ones of the best listing with the value and the locked
// picks, in the same order.
pub spec fn is_right_repair(
  after: [Pick],
  listings: [Listing],
  picks: [Pick],
  locks: Locks,
  clicked: Pick,
) -> Bool {
  if is_blocked(listings, picks, locks, clicked) { return after == picks }
  others = in_other_rows(picks, clicked.row)
  if exists_with(listings, :value(clicked), others) { return after == others + [clicked] }
  any best in listings {
    is_best(best, listings, :value(clicked), in_locked_rows(others, locks), others)
      and after == kept_by(best, others) + [clicked]
  }
}

// A blocked value names the locked picks that a repair would give up if none had to stay. Unlocked
// picks don't count toward that repair.
pub spec fn are_in_the_way(
  blocked_by: [Pick],
  listings: [Listing],
  picks: [Pick],
  locks: Locks,
  clicked: Pick,
) -> Bool {
  if not is_blocked(listings, picks, locks, clicked) { return blocked_by.size == 0 }
  locked = in_locked_rows(in_other_rows(picks, clicked.row), locks)
  any best in listings {
    is_best(best, listings, :value(clicked), [], locked) and blocked_by == lost_by(best, locked)
  }
}

// The listings that lack the clicked value make no difference, so a caller can leave them out.
pub proof fn offers_are_enough(
  listings: [Listing],
  offers: [Listing],
  picks: [Pick],
  locks: Locks,
  clicked: Pick,
  answer: Click,
) {
  require every offer in offers { listings.has(offer) }
  require every listing in listings {
    if clicked.is_in(listing) { offers.has(listing) }
  }

  require is_right_label(answer.label, offers, picks, locks, clicked)
  require is_right_repair(answer.picks, offers, picks, locks, clicked)
  require are_in_the_way(answer.blocked_by, offers, picks, locks, clicked)

  claim is_right_label(answer.label, listings, picks, locks, clicked)
  claim is_right_repair(answer.picks, listings, picks, locks, clicked)
  claim are_in_the_way(answer.blocked_by, listings, picks, locks, clicked)

  others = in_other_rows(picks, clicked.row)
  prove exists_with(listings, :value(clicked), others)
    == exists_with(offers, :value(clicked), others)
}

pub proof fn repair_keeps_one_per_row(
  after: [Pick],
  listings: [Listing],
  picks: [Pick],
  locks: Locks,
  clicked: Pick,
) {
  require is_one_per_row(picks), is_right_repair(after, listings, picks, locks, clicked)

  claim is_one_per_row(after)

  others = in_other_rows(picks, clicked.row)
  prove every best in listings { is_one_per_row(kept_by(best, others) + [clicked]) } by {
    prove every row: Size {
      kept_by(best, others).count(pick => pick.row == row) <= others.count(pick => pick.row == row)
    }
  }
}

// The rules leave no freedom in a repair, so it can't depend on which target is found first.
pub proof fn repair_is_unique(
  a: [Pick],
  b: [Pick],
  listings: [Listing],
  picks: [Pick],
  locks: Locks,
  clicked: Pick,
) {
  require is_right_repair(a, listings, picks, locks, clicked)
  require is_right_repair(b, listings, picks, locks, clicked)

  claim a == b

  others = in_other_rows(picks, clicked.row)
  prove every best in listings {
    every rival in listings {
      if is_best(best, listings, :value(clicked), in_locked_rows(others, locks), others)
          and is_best(rival, listings, :value(clicked), in_locked_rows(others, locks), others) {
        kept_by(best, others) == kept_by(rival, others)
      }
    }
  } by {
    ranking.ties_keep_the_same(best, rival, others)

    // Without this, the proof takes a long search.
    filter_same(others, pick => pick.is_in(best), pick => pick.is_in(rival))
  }
}

pub proof fn blockers_are_unique(
  a: [Pick],
  b: [Pick],
  listings: [Listing],
  picks: [Pick],
  locks: Locks,
  clicked: Pick,
) {
  require are_in_the_way(a, listings, picks, locks, clicked)
  require are_in_the_way(b, listings, picks, locks, clicked)

  claim a == b

  locked = in_locked_rows(in_other_rows(picks, clicked.row), locks)
  prove every best in listings {
    every rival in listings {
      if is_best(best, listings, :value(clicked), [], locked)
          and is_best(rival, listings, :value(clicked), [], locked) {
        lost_by(best, locked) == lost_by(rival, locked)
      }
    }
  } by {
    ranking.ties_keep_the_same(best, rival, locked)
    filter_same(locked, pick => not pick.is_in(best), pick => not pick.is_in(rival))
  }
}
