// Decides how a value is labeled, and which picks are left after a click on it.

import ./catalog { Listing, Pick }
import ./repair { closest, is_as_close }
import ./selection { has_all, is_one_per_row, matches, prefer_available }

// What a value means together with the picks in the other rows:
// - `compatible`: they lead to an available combination.
// - `sold_out`: they exist together but aren't available, or the value is available nowhere.
// - `conflict`: they don't exist together, but the value is available if some pick is given up.
pub type Label = compatible | sold_out | conflict

pub data Click { label: Label, picks: List<Pick> }

// `offers` are the listings that have the clicked value.
pub fn click(offers: [Listing], picks: [Pick], clicked: Pick) -> Click {
  require not offers.is_empty()
  proved require every offer in offers { has_all(offer, [clicked]) }

  claim is_right_label(result.label, offers, picks, clicked)
  claim is_right_repair(result.picks, offers, picks, clicked)

  others = picks.filter(pick => pick.row != clicked.row)
  if offers.any(offer => offer.is_available and matches(offer, others)) {
    return Click { label: :compatible, picks: others + [clicked] }
  }

  if offers.any(offer => matches(offer, others)) {
    return Click { label: :sold_out, picks: others + [clicked] }
  }

  target = closest(prefer_available(offers), others)
  prove offers.has(target)
  prove others.filter(pick => pick.is_in(target)) == kept_by(target, others)
  Click {
    label: if target.is_available { :conflict } else { :sold_out },
    picks: others.filter(pick => pick.is_in(target)) + [clicked],
  }
}

// The claims are written in terms of these definitions, which are never compiled.

pub spec fn in_other_rows(picks: [Pick], row: Size) -> [Pick] {
  picks.filter(pick => pick.row != row)
}

pub spec fn exists_with(listings: [Listing], others: [Pick], clicked: Pick) -> Bool {
  any listing in listings { clicked.is_in(listing) and has_all(listing, others) }
}

pub spec fn is_available_anywhere(listings: [Listing], clicked: Pick) -> Bool {
  any listing in listings { clicked.is_in(listing) and listing.is_available }
}

pub spec fn is_compatible(listings: [Listing], picks: [Pick], clicked: Pick) -> Bool {
  others = in_other_rows(picks, clicked.row)
  any listing in listings {
    clicked.is_in(listing) and has_all(listing, others) and listing.is_available
  }
}

pub spec fn is_right_label(
  label: Label,
  listings: [Listing],
  picks: [Pick],
  clicked: Pick,
) -> Bool {
  others = in_other_rows(picks, clicked.row)
  is_conflict =
    not exists_with(listings, others, clicked) and is_available_anywhere(listings, clicked)
  (label == :compatible) == is_compatible(listings, picks, clicked)
    and (label == :conflict) == is_conflict
}

// A repair only aims for something that's sold out if the value isn't available anywhere.
pub spec fn is_target(listing: Listing, listings: [Listing], clicked: Pick) -> Bool {
  clicked.is_in(listing) and (listing.is_available or not is_available_anywhere(listings, clicked))
}

// The click becomes the newest pick. The other rows keep their picks if those exist with it, and
// otherwise keep the ones of the closest target, in the same order.
pub spec fn is_right_repair(
  after: [Pick],
  listings: [Listing],
  picks: [Pick],
  clicked: Pick,
) -> Bool {
  others = in_other_rows(picks, clicked.row)
  if exists_with(listings, others, clicked) { return after == others + [clicked] }
  any best in listings {
    is_best_target(best, listings, others, clicked) and after == kept_by(best, others) + [clicked]
  }
}

pub spec fn is_best_target(
  best: Listing,
  listings: [Listing],
  others: [Pick],
  clicked: Pick,
) -> Bool {
  is_target(best, listings, clicked) and every rival in listings {
    if is_target(rival, listings, clicked) { is_as_close(best, rival, others) }
  }
}

pub spec fn kept_by(target: Listing, picks: [Pick]) -> [Pick] {
  picks.filter(pick => pick.is_in(target))
}

// The listings that lack the clicked value make no difference, so a caller can leave them out.
pub proof fn offers_are_enough(
  listings: [Listing],
  offers: [Listing],
  picks: [Pick],
  clicked: Pick,
  answer: Click,
) {
  require every offer in offers { listings.has(offer) }
  require every listing in listings {
    if clicked.is_in(listing) { offers.has(listing) }
  }

  require is_right_label(answer.label, offers, picks, clicked)
  require is_right_repair(answer.picks, offers, picks, clicked)

  claim is_right_label(answer.label, listings, picks, clicked)
  claim is_right_repair(answer.picks, listings, picks, clicked)

  others = in_other_rows(picks, clicked.row)
  prove exists_with(listings, others, clicked) == exists_with(offers, others, clicked)
}

pub proof fn repair_keeps_one_per_row(
  after: [Pick],
  listings: [Listing],
  picks: [Pick],
  clicked: Pick,
) {
  require is_one_per_row(picks), is_right_repair(after, listings, picks, clicked)

  claim is_one_per_row(after)

  others = in_other_rows(picks, clicked.row)
  prove every best in listings { is_one_per_row(kept_by(best, others) + [clicked]) } by {
    prove every row: Size {
      kept_by(best, others).count(pick => pick.row == row) <= others.count(pick => pick.row == row)
    }
  }
}

// The rules leave no freedom in a repair, so it can't depend on which target is found first.
pub proof fn repair_is_unique(
  a: [Pick],
  b: [Pick],
  listings: [Listing],
  picks: [Pick],
  clicked: Pick,
) {
  require is_right_repair(a, listings, picks, clicked), is_right_repair(b, listings, picks, clicked)

  claim a == b

  others = in_other_rows(picks, clicked.row)
  prove every best in listings {
    every rival in listings {
      if is_best_target(best, listings, others, clicked)
          and is_best_target(rival, listings, others, clicked) {
        kept_by(best, others) == kept_by(rival, others)
      }
    }
  } by {
    repair.ties_keep_the_same(best, rival, others)

    // Without this, the proof takes a long search.
    filter_same(others, pick => pick.is_in(best), pick => pick.is_in(rival))
  }
}
