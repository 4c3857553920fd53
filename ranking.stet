// Ranks listings against a person's picks: an available one first, and then the closest.
//
// A click and an item's link both go to the best listing that meets their goal and keeps the locked
// picks. They differ in the goal, and in whether a tie matters. A click only keeps the picks that
// the listing shares, which tied listings agree on, but a link takes all of its values.

import ./catalog { Listing }
import ./pick_lists { Pick, has_all, matches }

// What the person asked for.
pub type Goal = value(Pick) | item(Text)

// Of the listings that meet the goal and have the `staying` picks, returns the position of the one
// that's best for the `wanted` picks, and the earliest in a tie. It's inline so that each caller
// gets a loop for its own kind of goal.
pub inline fn find_best(listings: [Listing], goal: Goal, staying: [Pick], wanted: [Pick]) -> Size? {
  claim if result is some(at) {
    is_first_best(at, listings, goal, staying, wanted)
  } else {
    not exists_with(listings, goal, staying)
  }

  // Comparing is the slow part, so those that are sold out wait until they're known to matter.
  var best: Size? = none, sold_out = List<Size>()
  for at, listing in listings {
    invariant is_first_closest(
      best,
      candidates(listings, goal, staying, true, at),
      listings,
      wanted,
    )
    invariant sold_out == candidates(listings, goal, staying, false, at)

    if not matches(listing, staying) or not goal.is_met_by(listing) { continue }
    if listing.is_available {
      best = closer_of(best, at, listings, wanted)
    } else {
      sold_out.push(at)
    }
  }

  if best is not none { return best }
  for done, at in sold_out {
    invariant is_first_closest(best, sold_out[..done], listings, wanted)

    best = closer_of(best, at, listings, wanted)
  }

  best
}

// Returns the position of the closer listing, which is the best so far in a tie.
inline fn closer_of(best: Size?, next: Size, listings: [Listing], wanted: [Pick]) -> Size {
  earlier = best else return next
  if not is_closer(listings[next], listings[earlier], wanted) { return earlier }
  proof beats_the_rest(listings[next], listings[earlier], listings, wanted)
  next
}

inline fn Goal.is_met_by(self, listing: Listing) -> Bool {
  match self {
    :value(pick) => pick.is_in(listing)
    :item(item) => listing.item == item
  }
}

// The closer listing keeps more picks, or in a tie, the newest one that they disagree on.
pub fn is_closer(a: Listing, b: Listing, picks: [Pick]) -> Bool {
  claim if result { is_as_close(a, b, picks) } else { is_as_close(b, a, picks) }
  claim result != is_as_close(b, a, picks)

  kept_by_a = picks.count(pick => pick.is_in(a))
  kept_by_b = picks.count(pick => pick.is_in(b))
  if kept_by_a != kept_by_b { return kept_by_a > kept_by_b }

  newest_disputed = picks.find_last_where(pick => pick.is_in(a) != pick.is_in(b)) else return false
  picks[newest_disputed].is_in(a)
}

// The claims are written in terms of these definitions, which are never compiled.

pub spec fn is_candidate(listing: Listing, goal: Goal, staying: [Pick]) -> Bool {
  has_all(listing, staying) and match goal {
    :value(pick) => pick.is_in(listing)
    :item(item) => listing.item == item
  }
}

pub spec fn exists_with(listings: [Listing], goal: Goal, staying: [Pick]) -> Bool {
  any listing in listings { is_candidate(listing, goal, staying) }
}

pub spec fn is_best(
  best: Listing,
  listings: [Listing],
  goal: Goal,
  staying: [Pick],
  wanted: [Pick],
) -> Bool {
  is_candidate(best, goal, staying) and every rival in listings {
    if is_candidate(rival, goal, staying) { is_as_good(best, rival, wanted) }
  }
}

// The listing at `at` is the best, and no earlier candidate is as good.
pub spec fn is_first_best(
  at: Int,
  listings: [Listing],
  goal: Goal,
  staying: [Pick],
  wanted: [Pick],
) -> Bool {
  0 <= at < listings.size
    and is_best(listings[at], listings, goal, staying, wanted)
    and every earlier in 0..at {
      if is_candidate(listings[earlier], goal, staying) {
        not is_as_good(listings[earlier], listings[at], wanted)
      }
    }
}

// The positions of the candidates with this stock, among the first `count` listings.
spec fn candidates(
  listings: [Listing],
  goal: Goal,
  staying: [Pick],
  is_available: Bool,
  count: Int,
) -> [Int] {
  range_list(0, count).filter(at => {
    listings[at].is_available == is_available and is_candidate(listings[at], goal, staying)
  })
}

// Of these positions, `found` is the earliest of the closest, or else there are none.
spec fn is_first_closest(
  found: Size?,
  positions: [Int],
  listings: [Listing],
  wanted: [Pick],
) -> Bool {
  at = found else return positions.size == 0
  positions.has(at) and every other in positions {
    is_as_close(listings[at], listings[other], wanted)
      and (other >= at or not is_as_close(listings[other], listings[at], wanted))
  }
}

pub spec fn is_as_good(a: Listing, b: Listing, wanted: [Pick]) -> Bool {
  if a.is_available == b.is_available { is_as_close(a, b, wanted) } else { a.is_available }
}

// Either `a` keeps more picks than `b`, or it keeps as many, and only gives up one that `b` keeps
// for the sake of a newer one that `b` gives up.
pub spec fn is_as_close(a: Listing, b: Listing, picks: [Pick]) -> Bool {
  kept_by_a = picks.count(pick => pick.is_in(a))
  kept_by_b = picks.count(pick => pick.is_in(b))
  kept_by_a > kept_by_b or (kept_by_a == kept_by_b and favors_newer(a, b, picks))
}

pub spec fn favors_newer(a: Listing, b: Listing, picks: [Pick]) -> Bool {
  every older in 0..picks.size {
    if picks[older].is_in(b) and not picks[older].is_in(a) {
      any newer in older + 1..picks.size { picks[newer].is_in(a) and not picks[newer].is_in(b) }
    }
  }
}

// Two targets only tie if they keep the very same picks.
pub proof fn ties_keep_the_same(a: Listing, b: Listing, picks: [Pick]) {
  require is_as_close(a, b, picks), is_as_close(b, a, picks)

  claim every pick in picks { pick.is_in(a) == pick.is_in(b) }

  // The newest pick in dispute would have settled the tie.
  prove picks.find_last_where(pick => pick.is_in(a) != pick.is_in(b)) is none
}

pub proof fn closeness_is_transitive(a: Listing, b: Listing, c: Listing, picks: [Pick]) {
  require is_as_close(a, b, picks), is_as_close(b, c, picks)

  claim is_as_close(a, c, picks)
}

// A listing that's closer than the best so far is closer than all that it was as close as.
proof fn beats_the_rest(next: Listing, best: Listing, listings: [Listing], wanted: [Pick]) {
  require is_as_close(next, best, wanted), not is_as_close(best, next, wanted)

  claim every rival in listings {
    if is_as_close(best, rival, wanted) {
      is_as_close(next, rival, wanted) and not is_as_close(rival, next, wanted)
    }
  } by {
    if is_as_close(best, rival, wanted) and is_as_close(rival, next, wanted) {
      closeness_is_transitive(best, rival, next, wanted)
    }
  }
}
