// Chooses which picks to give up when no combination has them all.

import ./catalog { Listing }
import ./pick_lists { Pick }

// Returns the target that keeps the most picks, and in a tie, the newest ones.
pub fn closest(targets: [Listing], picks: [Pick]) -> Listing {
  require not targets.is_empty()

  claim targets.has(result)
  claim every target in targets { is_as_close(result, target, picks) }

  var best = 0
  for at in 1..targets.size {
    // `best` is the closest so far.
    invariant every target in targets[..at] { is_as_close(targets[best], target, picks) }

    if is_closer(targets[at], targets[best], picks) { best = at }
  }

  targets[best]
}

pub fn is_closer(a: Listing, b: Listing, picks: [Pick]) -> Bool {
  claim if result { is_as_close(a, b, picks) } else { is_as_close(b, a, picks) }
  claim result != is_as_close(b, a, picks)

  kept_by_a = picks.count(pick => pick.is_in(a))
  kept_by_b = picks.count(pick => pick.is_in(b))
  if kept_by_a != kept_by_b { return kept_by_a > kept_by_b }

  newest_disputed = picks.find_last_where(pick => pick.is_in(a) != pick.is_in(b)) else return false
  picks[newest_disputed].is_in(a)
}

// Either `a` keeps more picks than `b`, or it keeps as many, and only gives up one that `b` keeps
// for the sake of a newer one that `b` gives up.
pub spec fn is_as_close(a: Listing, b: Listing, picks: [Pick]) -> Bool {
  kept_by_a = picks.count(pick => pick.is_in(a))
  kept_by_b = picks.count(pick => pick.is_in(b))
  kept_by_a > kept_by_b or (kept_by_a == kept_by_b and favors_newer(a, b, picks))
}

pub spec fn favors_newer(a: Listing, b: Listing, picks: [Pick]) -> Bool {
  every older in 0..picks.size {
    if picks[older].is_in(b) and not picks[older].is_in(a) {
      any newer in older + 1..picks.size { picks[newer].is_in(a) and not picks[newer].is_in(b) }
    }
  }
}

// Two targets only tie if they keep the very same picks.
pub proof fn ties_keep_the_same(a: Listing, b: Listing, picks: [Pick]) {
  require is_as_close(a, b, picks), is_as_close(b, a, picks)

  claim every pick in picks { pick.is_in(a) == pick.is_in(b) }

  // The newest pick in dispute would have settled the tie.
  prove picks.find_last_where(pick => pick.is_in(a) != pick.is_in(b)) is none
}

pub proof fn closeness_is_transitive(a: Listing, b: Listing, c: Listing, picks: [Pick]) {
  require is_as_close(a, b, picks), is_as_close(b, c, picks)

  claim is_as_close(a, c, picks)
}
