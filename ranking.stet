// Ranks listings against a person's picks: an available one first, and then the closest.
//
// A click and an item's link both go to the best listing that meets their goal and keeps the locked
// picks. They differ in the goal, and in whether a tie matters. A click only keeps the picks that
// the listing shares, which tied listings agree on, but a link takes all of its values.

import ./catalog { Listing }
import ./pick_lists { Pick, has_all, matches }

// What the person asked for. A click's offers all have its value, so it searches them for
// `anything`, which is proved to come to the same.
pub type Goal = value(Pick) | item(Text) | anything

// Of the listings that meet the goal and have the `staying` picks, returns the position of the one
// that's best for the `wanted` picks, and the earliest in a tie. It reads each listing once, since
// a large catalog's time goes on waiting for memory. It's inline so that each caller gets a loop
// for its own kind of goal.
pub inline fn find_best(listings: [Listing], goal: Goal, staying: [Pick], wanted: [Pick]) -> Size? {
  claim if result is some(at) {
    is_first_best(at, listings, goal, staying, wanted)
  } else {
    not exists_with(listings, goal, staying)
  }

  var best: Size? = none
  for at, listing in listings {
    // `best` is the best so far.
    invariant if best is some(earlier) {
      is_first_best(earlier, listings[..at], goal, staying, wanted)
    } else {
      not exists_with(listings[..at], goal, staying)
    }

    if not matches(listing, staying) or not goal.is_met_by(listing) { continue }
    if best is some(earlier) {
      if not is_better(listing, listings[earlier], wanted) { continue }
      proof beats_the_rest(listing, listings[earlier], listings, wanted)
    }

    best = at
  }

  best
}

inline fn Goal.is_met_by(self, listing: Listing) -> Bool {
  match self {
    :value(pick) => pick.is_in(listing)
    :item(item) => listing.item == item
    :anything => true
  }
}

fn is_better(a: Listing, b: Listing, wanted: [Pick]) -> Bool {
  claim if result { is_as_good(a, b, wanted) }
  claim result != is_as_good(b, a, wanted)

  if a.is_available == b.is_available { is_closer(a, b, wanted) } else { a.is_available }
}

// The closer listing keeps more picks, or in a tie, the newest one that they disagree on.
pub fn is_closer(a: Listing, b: Listing, picks: [Pick]) -> Bool {
  claim if result { is_as_close(a, b, picks) } else { is_as_close(b, a, picks) }
  claim result != is_as_close(b, a, picks)

  kept_by_a = picks.count(pick => pick.is_in(a))
  kept_by_b = picks.count(pick => pick.is_in(b))
  if kept_by_a != kept_by_b { return kept_by_a > kept_by_b }

  newest_disputed = picks.find_last_where(pick => pick.is_in(a) != pick.is_in(b)) else return false
  picks[newest_disputed].is_in(a)
}

// The claims are written in terms of these definitions, which are never compiled.

pub spec fn is_candidate(listing: Listing, goal: Goal, staying: [Pick]) -> Bool {
  has_all(listing, staying) and match goal {
    :value(pick) => pick.is_in(listing)
    :item(item) => listing.item == item
    :anything => true
  }
}

pub spec fn exists_with(listings: [Listing], goal: Goal, staying: [Pick]) -> Bool {
  any listing in listings { is_candidate(listing, goal, staying) }
}

pub spec fn is_best(
  best: Listing,
  listings: [Listing],
  goal: Goal,
  staying: [Pick],
  wanted: [Pick],
) -> Bool {
  is_candidate(best, goal, staying) and every rival in listings {
    if is_candidate(rival, goal, staying) { is_as_good(best, rival, wanted) }
  }
}

// The listing at `at` is the best, and no earlier candidate is as good.
pub spec fn is_first_best(
  at: Int,
  listings: [Listing],
  goal: Goal,
  staying: [Pick],
  wanted: [Pick],
) -> Bool {
  0 <= at < listings.size
    and is_best(listings[at], listings, goal, staying, wanted)
    and every earlier in 0..at {
      if is_candidate(listings[earlier], goal, staying) {
        not is_as_good(listings[earlier], listings[at], wanted)
      }
    }
}

pub spec fn is_as_good(a: Listing, b: Listing, wanted: [Pick]) -> Bool {
  if a.is_available == b.is_available { is_as_close(a, b, wanted) } else { a.is_available }
}

// Either `a` keeps more picks than `b`, or it keeps as many, and only gives up one that `b` keeps
// for the sake of a newer one that `b` gives up.
pub spec fn is_as_close(a: Listing, b: Listing, picks: [Pick]) -> Bool {
  kept_by_a = picks.count(pick => pick.is_in(a))
  kept_by_b = picks.count(pick => pick.is_in(b))
  kept_by_a > kept_by_b or (kept_by_a == kept_by_b and favors_newer(a, b, picks))
}

pub spec fn favors_newer(a: Listing, b: Listing, picks: [Pick]) -> Bool {
  every older in 0..picks.size {
    if picks[older].is_in(b) and not picks[older].is_in(a) {
      any newer in older + 1..picks.size { picks[newer].is_in(a) and not picks[newer].is_in(b) }
    }
  }
}

// Two targets only tie if they keep the very same picks.
pub proof fn ties_keep_the_same(a: Listing, b: Listing, picks: [Pick]) {
  require is_as_close(a, b, picks), is_as_close(b, a, picks)

  claim every pick in picks { pick.is_in(a) == pick.is_in(b) }

  // The newest pick in dispute would have settled the tie.
  prove picks.find_last_where(pick => pick.is_in(a) != pick.is_in(b)) is none
}

pub proof fn closeness_is_transitive(a: Listing, b: Listing, c: Listing, picks: [Pick]) {
  require is_as_close(a, b, picks), is_as_close(b, c, picks)

  claim is_as_close(a, c, picks)
}

// A listing that's better than the best so far is better than all that it was as good as.
proof fn beats_the_rest(next: Listing, best: Listing, listings: [Listing], wanted: [Pick]) {
  require is_as_good(next, best, wanted), not is_as_good(best, next, wanted)

  claim every rival in listings {
    if is_as_good(best, rival, wanted) {
      is_as_good(next, rival, wanted) and not is_as_good(rival, next, wanted)
    }
  } by {
    if is_as_close(best, rival, wanted) and is_as_close(rival, next, wanted) {
      closeness_is_transitive(best, rival, next, wanted)
    }
  }
}
