// Changes which combinations are available, whether they're named by item or by values.

import ./catalog { Listing }

// Gives this stock to each listing whose name is in `names`. If a name belongs to no listing, it
// returns that name instead, and changes nothing.
pub fn set_stock<Name: Key + Copy>(
  edit listings: Frozen<List<Listing>>,
  names: [Name],
  is_available: Bool,
  name_of: pure fn(Listing) -> read Name,
) -> Name? {
  named = Set.of(names)
  found = Set.of(
    listings.filter(listing => named.has(name_of(listing))).map(listing => copy name_of(listing))
  )

  if names.first_where(name => not found.has(name)) is some(unknown) { return unknown }
  set_where(edit listings, is_available, listing => named.has(name_of(listing)))
  none
}

// Editing what's shared copies it, so this leaves alone whatever already has the right stock.
fn set_where(
  edit listings: Frozen<List<Listing>>,
  is_available: Bool,
  is_named: pure fn(Listing) -> Bool,
) {
  if listings.all(listing => listing.is_available == is_available or not is_named(listing)) {
    return
  }

  listings.edit_value(own => {
    for edit listing in own {
      if listing.is_available != is_available and is_named(listing) {
        listing.edit_value(combination => { combination.is_available = is_available })
      }
    }
  })
}

// The claims are written in terms of this definition, which is never compiled.

// The listings that are named have the new stock, and nothing else has changed.
pub spec fn is_restocked(
  after: [Listing],
  before: [Listing],
  is_available: Bool,
  is_named: fn(Listing) -> Bool,
) -> Bool {
  after.size == before.size and every at, was in before {
    after[at].item == was.item
      and after[at].values == was.values
      and after[at].is_available == if is_named(was) { is_available } else { was.is_available }
  }
}
