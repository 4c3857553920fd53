// Lemmas about the order of alternatives.

part of alternatives

// The listing at this position is no further than the one to beat, if there is one yet.
spec fn makes_the_cut(at: Int, to_beat: Size?, listings: [Listing], picks: [Pick]) -> Bool {
  last = to_beat else return true
  at == last or comes_before(at, last, listings, picks)
}

// Of two listings, just one comes first, and the order has no cycles.
proof fn ranking_is_total(listings: [Listing], picks: [Pick]) {
  claim every a in 0..listings.size {
    every b in 0..listings.size {
      comes_before(a, b, listings, picks) == (a != b and not comes_before(b, a, listings, picks))
    }
  }

  claim every a in 0..listings.size {
    every b in 0..listings.size {
      every c in 0..listings.size {
        if comes_before(a, b, listings, picks) and comes_before(b, c, listings, picks) {
          comes_before(a, c, listings, picks)
        }
      }
    }
  } by {
    ranking_is_transitive(a, b, c, listings, picks)
  }
}

proof fn ranking_is_transitive(a: Int, b: Int, c: Int, listings: [Listing], picks: [Pick]) {
  require 0 <= a < listings.size, 0 <= b < listings.size, 0 <= c < listings.size
  require comes_before(a, b, listings, picks), comes_before(b, c, listings, picks)

  claim comes_before(a, c, listings, picks)

  ranking.closeness_is_transitive(listings[a], listings[b], listings[c], picks)

  // If `a` and `c` tie, all three do, and the catalog's order decides.
  if is_as_close(listings[c], listings[a], picks) {
    ranking.closeness_is_transitive(listings[b], listings[c], listings[a], picks)
    ranking.closeness_is_transitive(listings[c], listings[a], listings[b], picks)
  }
}
