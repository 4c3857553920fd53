// More of what laws.stet says, for a person who comes back to a saved cart. It's only here for its
// proofs.

part of picker

// Restores any picks and locks at all. They may be from another catalog.
fn return_to_cart(shop: Picker, picks: [Choice], locks: [Text]) -> Picker {
  // Unless the person is told otherwise, they have just what they saved.
  claim if succeeds { result.picks() == picks }
  claim if succeeds {
    every name: Text { result.locks().has(name) == locks.has(name) }
  }

  shop.restored(picks, locks)
}

// Saves a session, and restores it on a Picker that need only have the same rows.
fn save_and_return(shop: Picker, saved: Picker) -> Picker {
  proved require shop.rows == saved.rows

  // A cart is only refused if what it had picked is gone, and not because that's sold out.
  claim succeeds
    == (saved.picked.is_empty() or any listing in shop.listings { has_all(listing, saved.picked) })

  picks = saved.picks()
  locks = saved.locks()
  proof pick_lists.rows_differ(saved.picked)
  prove shop.are_named(saved.picked, picks)
  prove every name in locks {
    any row in shop.rows { row.name == name }
  }

  shop.restored(picks, locks)
}
