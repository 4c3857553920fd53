// What a person can rely on when they come back to a saved cart, and what a new visitor costs.

part of picker

// Restores any picks and locks at all. They may be from another catalog.
fn return_to_cart(shop: Picker, picks: [Choice], locks: [Text]) -> Picker {
  // Unless the person is told otherwise, they have just what they saved.
  claim if succeeds { result.picks() == picks }
  claim if succeeds {
    every name: Text { result.locks().has(name) == locks.has(name) }
  }

  shop.restored(picks, locks)
}

// Saves a session, and restores it on a Picker that need only have the same rows.
fn save_and_return(shop: Picker, saved: Picker) -> Picker {
  proved require shop.rows == saved.rows

  // A cart is only refused if what it had picked is gone, and not because that's sold out.
  claim succeeds
    == (saved.picked.is_empty() or any listing in shop.listings { has_all(listing, saved.picked) })

  picks = saved.picks()
  locks = saved.locks()
  proof pick_lists.rows_differ(saved.picked)
  prove shop.are_named(saved.picked, picks)
  prove every name in locks {
    any row in shop.rows { row.name == name }
  }

  shop.restored(picks, locks)
}

// Picks a saved session's values one by one, on a catalog that has lost nothing. The stock may have
// changed since it was saved, and any rows may be locked already.
fn pick_one_by_one(edit shop: Picker, saved: Picker) {
  proved require shop.picked.is_empty() and shop.rows == saved.rows
  proved require every before in saved.listings {
    any listing in shop.listings { listing.values == before.values }
  }

  // No pick is refused or lost, and each is as old as it was.
  claim succeeds and shop.picked == saved.picked
  claim identical(shop.locked, old shop.locked)

  for age, choice in saved.picks() {
    invariant shop.picked == saved.picked[..age]

    spec next = saved.picked[age]
    proof pick_lists.rows_differ(saved.picked)
    prove in_other_rows(shop.picked, next.row) == shop.picked
    prove exists_with(shop.listings, :value(next), shop.picked)
    shop.pick(choice.row, choice.value)
  }
}

// Locks a saved session's rows one by one, either before or after `pick_one_by_one`.
fn lock_one_by_one(edit shop: Picker, saved: Picker) {
  proved require shop.locked.is_empty() and shop.rows == saved.rows

  claim succeeds and shop.picked == old shop.picked
  claim every row in 0..shop.rows.size { shop.locked.has(row) == saved.locked.has(row) }

  names = saved.locks()
  prove every at, row in saved.rows { names.has(row.name) == saved.locked.has(at) }
  prove every name in names {
    any row in saved.rows { row.name == name }
  }

  for done, name in names {
    invariant shop.rows == saved.rows and shop.picked == old shop.picked
    invariant every at, row in shop.rows { shop.locked.has(at) == names[..done].has(row.name) }

    shop.lock(name)
  }
}

// Makes a copy for a new visitor. Apart from the picks and locks, all that a Picker holds is
// shared, so a large catalog can't make a copy cost more.
fn welcome_visitor(shop: Picker) -> Picker {
  claim never allocates

  Picker { ..shop, picked: [], locked: Set() }
}
