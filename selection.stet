// Works out what a list of picks amounts to: what each row shows, and which item that names.
//
// Automatic choices are never stored. They're worked out here from the picks alone, so one can't
// outlive the reason for it.

import ./catalog { Listing }
import ./pick_lists { Pick, has_all, is_one_per_row, matches }

// What a row shows as chosen.
pub type Selected = empty | picked(Text) | automatic(Text)

// Where the picks lead. `sold_out` has no item if they don't narrow things down to one.
pub type Outcome = undecided | available(Text) | sold_out(Text?)

pub data Selection { rows: List<Selected>, outcome: Outcome }

pub fn Selected.value(self) -> Str? {
  claim if result is some(value) {
    self == :picked(value) or self == :automatic(value)
  } else {
    self == :empty
  }

  match self {
    :empty => none
    :picked(value) | :automatic(value) => value
  }
}

pub fn select(listings: [Listing], row_count: Size, picks: [Pick]) -> Selection {
  proved require every listing in listings { listing.values.size == row_count }

  claim result.rows.size == row_count
  claim is_right_selection(result, listings, picks)

  left = possibilities(listings, picks)
  Selection {
    rows: List.filled_by(row_count, row => selected_in(left, picks, row)),
    outcome: outcome_of(left),
  }
}

// Returns the listings that are available, or all of them if none is.
pub fn prefer_available(listings: [Listing]) -> List<Listing> {
  claim result.is_empty() == listings.is_empty()
  claim every listing in result { listings.has(listing) }

  available = listings.filter(listing => listing.is_available)
  if available.is_empty() { copy listings } else { available }
}

fn possibilities(listings: [Listing], picks: [Pick]) -> List<Listing> {
  claim every listing in result {
    listings.has(listing) and is_possible(listing, listings, picks)
  }

  claim every listing in listings {
    if is_possible(listing, listings, picks) { result.has(listing) }
  }

  prefer_available(listings.filter(listing => matches(listing, picks)))
}

fn selected_in(left: [Listing], picks: [Pick], row: Size) -> Selected {
  proved require every listing in left { row < listing.values.size }

  if picks.first_where(pick => pick.row == row) is some(pick) { return :picked(pick.value) }
  first = left.first() else return :empty
  only = Pick { row, value: first.values[row] }
  if left.all(listing => only.is_in(listing)) { :automatic(only.value) } else { :empty }
}

fn outcome_of(left: [Listing]) -> Outcome {
  first = left.first() else return :sold_out(none)
  is_settled = left.all(listing => listing.values == first.values)
  if first.is_available {
    if is_settled { :available(first.item) } else { :undecided }
  } else {
    :sold_out(if is_settled { first.item } else { none })
  }
}

// The claims are written in terms of these definitions, which are never compiled.

pub spec fn leads_to_available(listings: [Listing], picks: [Pick]) -> Bool {
  any listing in listings { listing.is_available and has_all(listing, picks) }
}

// A listing that's sold out is only a possibility when the picks lead to nothing better.
pub spec fn is_possible(listing: Listing, listings: [Listing], picks: [Pick]) -> Bool {
  has_all(listing, picks) and (listing.is_available or not leads_to_available(listings, picks))
}

pub spec fn is_forced(value: Text, listings: [Listing], picks: [Pick], row: Size) -> Bool {
  (any listing in listings { has_all(listing, picks) }) and every listing in listings {
    if is_possible(listing, listings, picks) { listing.values.get(row) == value }
  }
}

pub spec fn is_right_for_row(
  shown: Selected,
  listings: [Listing],
  picks: [Pick],
  row: Size,
) -> Bool {
  is_picked = any pick in picks { pick.row == row }
  match shown {
    :picked(value) => picks.has(Pick { row, value })
    :automatic(value) => not is_picked and is_forced(value, listings, picks, row)
    :empty => not is_picked and every value: Text { not is_forced(value, listings, picks, row) }
  }
}

pub spec fn is_only_possibility(only: Listing, listings: [Listing], picks: [Pick]) -> Bool {
  is_possible(only, listings, picks) and every other in listings {
    if is_possible(other, listings, picks) { other.values == only.values }
  }
}

pub spec fn is_right_outcome(outcome: Outcome, listings: [Listing], picks: [Pick]) -> Bool {
  (outcome is :sold_out(_)) == not leads_to_available(listings, picks) and match outcome {
    :available(item) | :sold_out(some(item)) => any only in listings {
      only.item == item and is_only_possibility(only, listings, picks)
    }
    :undecided | :sold_out(none) => every listing in listings {
      not is_only_possibility(listing, listings, picks)
    }
  }
}

pub spec fn is_right_selection(selection: Selection, listings: [Listing], picks: [Pick]) -> Bool {
  is_right_outcome(selection.outcome, listings, picks)
    and every row, shown in selection.rows { is_right_for_row(shown, listings, picks, row) }
}

pub spec fn shows_picks(selection: Selection, picks: [Pick]) -> Bool {
  every row, shown in selection.rows {
    every value: Text { (shown == :picked(value)) == picks.has(Pick { row, value }) }
  }
}

pub proof fn picks_are_shown(selection: Selection, listings: [Listing], picks: [Pick]) {
  require is_right_selection(selection, listings, picks), is_one_per_row(picks)

  claim shows_picks(selection, picks)
}

// The rules leave no freedom in what a list of picks amounts to.
pub proof fn selection_is_unique(a: Selection, b: Selection, listings: [Listing], picks: [Pick]) {
  require listings.all_distinct(listing => listing.values), is_one_per_row(picks)
  require a.rows.size == b.rows.size
  require is_right_selection(a, listings, picks), is_right_selection(b, listings, picks)

  claim a == b
}

// The listings that lack one of the picks make no difference, so a caller can leave them out.
pub proof fn matches_are_enough(
  selection: Selection,
  listings: [Listing],
  offers: [Listing],
  picks: [Pick],
) {
  require every offer in offers { listings.has(offer) }
  require every listing in listings {
    if has_all(listing, picks) { offers.has(listing) }
  }

  require is_right_selection(selection, offers, picks)

  claim is_right_selection(selection, listings, picks)
}
