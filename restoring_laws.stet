// More of what laws.stet says, for a person who comes back to a saved cart. It's only here for its
// proofs.

part of picker

// Restores any picks and locks at all, as README.md says to. They may be from another catalog.
fn return_to_cart(shop: Picker, picks: [Choice], locks: [Text]) -> Picker {
  // Unless the person is told otherwise, they have just what they saved.
  claim if succeeds { result.picks() == picks }
  claim if succeeds {
    every name: Text { result.locks().has(name) == locks.has(name) }
  }

  var cart = Picker { ..shop, picked: [], locked: Set() }
  for choice in picks { cart.pick(choice.row, choice.value) }
  for row in locks { cart.lock(row) }
  cart
}
