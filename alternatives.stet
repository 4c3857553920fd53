// Finds what's in stock with the locked picks, closest first.

part proofs/alternatives

import ./catalog { Choice, Listing, Row }
import ./pick_lists {
  Locks, Pick, in_row_order, lost_by, matches, missing_from, named_by_row, only_locked,
}
import ./ranking { is_as_close, is_closer }

// An available combination, and the picks that taking it would give up, in the rows' order.
pub data Alternative { item: Text, values: List<Text>, gives_up: List<Choice> }

pub fn best_alternatives(
  rows: [Row],
  listings: [Listing],
  picks: [Pick],
  locks: Locks,
  limit: Size,
) -> List<Alternative> {
  claim are_right_alternatives(result, rows, listings, picks, locks, limit)

  order = best_positions(listings, picks, locks, limit)
  order.map(at => Alternative {
    item: listings[at].item,
    values: listings[at].values,
    gives_up: in_row_order(missing_from(listings[at], picks), rows),
  })
}

// Sorting the whole catalog would take longer than a view. So this keeps a shortlist, and halves it
// whenever it reaches twice the limit. A later listing then has to beat the last one that was kept.
fn best_positions(listings: [Listing], picks: [Pick], locks: Locks, limit: Size) -> List<Size> {
  claim is_right_order(result, listings, picks, locks, limit)

  if limit == 0 { return [] }
  locked = only_locked(picks, locks)
  proof ranking_is_total(listings, picks)
  var shortlist = List<Size>()
  var to_beat: Size? = none
  for at, listing in listings {
    // Of the listings so far that qualify, the shortlist has just those up to `to_beat`, once each.
    invariant shortlist.all_distinct(kept => kept)
    invariant every kept in shortlist { kept < at and qualifies(listings[kept], picks, locks) }
    invariant if to_beat is some(last) { shortlist.has(last) and shortlist.size >= limit }
    invariant every other in 0..at {
      if qualifies(listings[other], picks, locks) {
        shortlist.has(other) == makes_the_cut(other, to_beat, listings, picks)
      }
    }

    if not listing.is_available or not matches(listing, locked) { continue }
    if to_beat is some(last) and not is_before(at, last, listings, picks) { continue }
    shortlist.push(at)
    if shortlist.size >= 2 * limit {
      keep_best(edit shortlist, listings, picks, limit)
      to_beat = shortlist.last()
    }
  }

  keep_best(edit shortlist, listings, picks, limit)
  shortlist
}

fn keep_best(edit positions: List<Size>, listings: [Listing], picks: [Pick], limit: Size) {
  proved require positions.all_distinct(at => at), every at in positions { at < listings.size }

  claim positions.size == min(limit, old positions.size) and positions.all_distinct(at => at)
  claim every at in positions { (old positions).has(at) }
  claim is_best_first(positions, listings, picks)
  claim every other in old positions {
    positions.has(other) or every at in positions { comes_before(at, other, listings, picks) }
  }

  proof ranking_is_total(listings, picks)
  positions.sort_with((a, b) => is_before(a, b, listings, picks))
  positions.truncate(limit)
}

fn is_before(a: Size, b: Size, listings: [Listing], picks: [Pick]) -> Bool {
  require a < listings.size, b < listings.size

  claim result == comes_before(a, b, listings, picks)

  if a < b {
    not is_closer(listings[b], listings[a], picks)
  } else {
    is_closer(listings[a], listings[b], picks)
  }
}

// The claims are written in terms of these definitions, which are never compiled.

pub spec fn qualifies(listing: Listing, picks: [Pick], locks: Locks) -> Bool {
  listing.is_available and every pick in picks {
    if locks.has(pick.row) { pick.is_in(listing) }
  }
}

// The listing at `a` is closer than the one at `b`, or else as close and earlier in the catalog.
pub spec fn comes_before(a: Int, b: Int, listings: [Listing], picks: [Pick]) -> Bool {
  opaque

  is_as_close(listings[a], listings[b], picks)
    and (a < b or not is_as_close(listings[b], listings[a], picks))
}

pub spec fn is_best_first(order: [Size], listings: [Listing], picks: [Pick]) -> Bool {
  every later in 0..order.size {
    every earlier in 0..later { comes_before(order[earlier], order[later], listings, picks) }
  }
}

// `order` has the positions of listings that qualify, best first. One is only left out if there's
// no room, and all of those that are listed come before it.
pub spec fn is_right_order(
  order: [Size],
  listings: [Listing],
  picks: [Pick],
  locks: Locks,
  limit: Size,
) -> Bool {
  order.size <= limit
    and (every at in order { at < listings.size and qualifies(listings[at], picks, locks) })
    and is_best_first(order, listings, picks)
    and every other, listing in listings {
      if qualifies(listing, picks, locks) and not order.has(other) {
        order.size == limit and every at in order { comes_before(at, other, listings, picks) }
      }
    }
}

pub spec fn stands_for(
  alternative: Alternative,
  listing: Listing,
  rows: [Row],
  picks: [Pick],
) -> Bool {
  alternative.item == listing.item
    and alternative.values == listing.values
    and alternative.gives_up == named_by_row(lost_by(listing, picks), rows, rows.size)
}

pub spec fn are_right_alternatives(
  found: [Alternative],
  rows: [Row],
  listings: [Listing],
  picks: [Pick],
  locks: Locks,
  limit: Size,
) -> Bool {
  any order: List<Size> {
    is_right_order(order, listings, picks, locks, limit)
      and found.size == order.size
      and every place, at in order { stands_for(found[place], listings[at], rows, picks) }
  }
}
