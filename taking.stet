// Picks a whole combination at once, as taking one and opening an item both do.

import ./catalog { Listing }
import ./pick_lists { Pick, has_all, is_one_per_row, kept_by, shared_with }

// Returns the picks after the target is taken whole.
pub fn picks_for(target: Listing, picks: [Pick]) -> List<Pick> {
  claim result == after_taking(target, picks)

  all = List.filled_by(target.values.size, row => Pick { row, value: target.values[row] })
  prove all == as_picks(target)
  shared_with(target, picks) + all.filter(pick => not picks.has(pick))
}

// The claims are written in terms of these definitions, which are never compiled.

// The picks that the target shares keep their age, and its other values follow in the rows' order.
pub spec fn after_taking(target: Listing, picks: [Pick]) -> [Pick] {
  kept_by(target, picks) + as_picks(target).filter(pick => not picks.has(pick))
}

pub spec fn as_picks(target: Listing) -> [Pick] {
  range_list(0, target.values.size).map(row => Pick { row, value: target.values[row] })
}

pub proof fn taking_picks_each_row(target: Listing, picks: [Pick]) {
  require is_one_per_row(picks)

  spec after = after_taking(target, picks)

  claim is_one_per_row(after) and has_all(target, after)
  claim every row, value in target.values { after.has(Pick { row, value }) }

  all = as_picks(target)
  pick_lists.rows_differ(picks)
  prove every row, value in target.values { all[row] == Pick { row, value } }
  pick_lists.differing_rows_have_one_pick(after)
}
