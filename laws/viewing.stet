// What a view may never hide or get wrong. These lemmas are `pub` because a program that imports
// the package can cite them in its own proofs about a View.

part of picker

// Nobody is told of an item that differs from what the rows show, or is misled about its stock.
pub proof fn item_is_what_is_shown(shop: Picker, shown: View, item: Text) {
  require is_right_view(shown, shop.rows, shop.listings, shop.picked, shop.locked)
  require shown.outcome == :available(item) or shown.outcome == :sold_out(item)

  claim any listing in shop.listings {
    listing.item == item
      and listing.is_available == (shown.outcome is :available(_))
      and shows(shown, listing)
  }

  prove every only in shop.listings {
    if selection.is_only_possibility(only, shop.listings, shop.picked) { shows(shown, only) }
  } by {
    prove every row in 0..shop.rows.size {
      selection.is_forced(only.values[row], shop.listings, shop.picked, row)
    }
  }
}

// Rows that show a combination always resolve to its item, so they can't stand for two.
pub proof fn what_is_shown_is_the_item(shop: Picker, shown: View, listing: Listing) {
  require is_right_view(shown, shop.rows, shop.listings, shop.picked, shop.locked)
  require shop.listings.has(listing), shows(shown, listing)

  claim shown.outcome
    == if listing.is_available { :available(listing.item) } else { :sold_out(listing.item) }

  prove every other in shop.listings {
    if selection.is_possible(other, shop.listings, shop.picked) { other.values == listing.values }
  }
}

// A row is never filled in while it offers another value that's compatible.
pub proof fn automatic_choice_hides_nothing(shop: Picker, shown: View, row: Size, value: Text) {
  require is_right_view(shown, shop.rows, shop.listings, shop.picked, shop.locked)
  require row < shown.rows.size and shown.rows[row].selected == :automatic(value)

  claim every option in shown.rows[row].options {
    option.value == value or option.label != :compatible
  }
}

// Whatever is picked, every value of every combination is there to be clicked.
pub proof fn every_value_is_offered(shop: Picker, shown: View, listing: Listing, row: Size) {
  require is_right_view(shown, shop.rows, shop.listings, shop.picked, shop.locked)
  require shop.listings.has(listing), row < shown.rows.size

  claim any option in shown.rows[row].options { option.value == listing.values[row] }

  prove view.in_use(shop.rows[row].values, shop.listings, row).has(listing.values[row])
}

pub spec fn shows(shown: View, listing: Listing) -> Bool {
  shown.rows.size == listing.values.size and every row, value in listing.values {
    match shown.rows[row].selected {
      :empty => false
      :picked(chosen) | :automatic(chosen) => chosen == value
    }
  }
}
