// Chooses which of an item's combinations to open.

import ./catalog { Listing }
import ./pick_lists { Pick, has_all, matches }
import ./repair { is_as_close, is_closer }

// Returns the position of the item's best listing that has the `staying` picks. An available one
// comes first, then the closest to the `wanted` picks, and then the earliest. A whole catalog may
// be one item, so this builds no lists, which could take as long as a view.
pub fn find_best(listings: [Listing], item: Str, wanted: [Pick], staying: [Pick]) -> Size? {
  claim if result is some(at) {
    is_best(at, listings, item, wanted, staying)
  } else {
    not exists_with(listings, item, staying)
  }

  var best: Size? = none
  for at, listing in listings {
    // `best` is the best so far.
    invariant if best is some(earlier) {
      is_best(earlier, listings[..at], item, wanted, staying)
    } else {
      not exists_with(listings[..at], item, staying)
    }

    if not matches(listing, staying) or listing.item != item { continue }
    if best is some(earlier) and not is_better(listing, listings[earlier], wanted) { continue }
    proof if best is some(earlier) { beats_the_rest(listing, listings[earlier], listings, wanted) }
    best = at
  }

  best
}

fn is_better(a: Listing, b: Listing, wanted: [Pick]) -> Bool {
  claim result != is_as_good(b, a, wanted)
  claim if result { is_as_good(a, b, wanted) }

  if a.is_available == b.is_available { is_closer(a, b, wanted) } else { a.is_available }
}

// The claims are written in terms of these definitions, which are never compiled.

pub spec fn is_candidate(listing: Listing, item: Str, staying: [Pick]) -> Bool {
  listing.item == item and has_all(listing, staying)
}

pub spec fn exists_with(listings: [Listing], item: Str, staying: [Pick]) -> Bool {
  any listing in listings { is_candidate(listing, item, staying) }
}

pub spec fn is_as_good(a: Listing, b: Listing, wanted: [Pick]) -> Bool {
  if a.is_available == b.is_available { is_as_close(a, b, wanted) } else { a.is_available }
}

// The listing at `at` is as good as every candidate, and better than the earlier ones.
pub spec fn is_best(
  at: Int,
  listings: [Listing],
  item: Str,
  wanted: [Pick],
  staying: [Pick],
) -> Bool {
  0 <= at < listings.size
    and is_candidate(listings[at], item, staying)
    and every other, rival in listings {
      if is_candidate(rival, item, staying) {
        is_as_good(listings[at], rival, wanted)
          and (other >= at or not is_as_good(rival, listings[at], wanted))
      }
    }
}

// A listing that's better than the best so far is better than all that it was as good as.
proof fn beats_the_rest(next: Listing, best: Listing, listings: [Listing], wanted: [Pick]) {
  require is_as_good(next, best, wanted), not is_as_good(best, next, wanted)

  claim every rival in listings {
    if is_as_good(best, rival, wanted) {
      is_as_good(next, rival, wanted) and not is_as_good(rival, next, wanted)
    }
  } by {
    if is_as_close(best, rival, wanted) and is_as_close(rival, next, wanted) {
      repair.closeness_is_transitive(best, rival, next, wanted)
    }
  }
}
