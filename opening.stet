// Chooses which of an item's combinations to open.

import ./catalog { Listing, Pick }
import ./repair { is_closer }
import ./selection { matches }

// Returns the position of the item's best listing that has the `staying` picks. An available one
// comes first, then the closest to the `wanted` picks, and then the earliest. A whole catalog may
// be one item, so this builds no lists, which could take as long as a view.
pub fn find_best(listings: [Listing], item: Str, wanted: [Pick], staying: [Pick]) -> Size? {
  var best: Size? = none
  for at, listing in listings {
    if not matches(listing, staying) or listing.item != item { continue }
    if best is some(earlier) and not is_better(listing, listings[earlier], wanted) { continue }
    best = at
  }

  best
}

fn is_better(a: Listing, b: Listing, wanted: [Pick]) -> Bool {
  if a.is_available == b.is_available { is_closer(a, b, wanted) } else { a.is_available }
}
