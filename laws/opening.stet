// What a person can rely on when they follow a link to an item.

part of picker

// Opens any item at all, and returns the view that the person sees next.
fn follow_link(edit shop: Picker, item: Str) -> View {
  spec locked = in_locked_rows(old shop.picked, old shop.locked)

  // Only a locked pick can keep an item in the catalog from opening, and none is ever lost.
  claim succeeds
    == any listing in shop.listings { listing.item == item and has_all(listing, locked) }

  claim every pick in old shop.picked {
    if (old shop.locked).has(pick.row) { shop.picked.has(pick) }
  }

  // Every row shows the item's value as a real pick.
  claim if succeeds {
    any listing in shop.listings {
      listing.item == item
        and result.rows.size == listing.values.size
        and every row, value in listing.values { result.rows[row].selected == :picked(value) }
    }
  }

  // The outcome names it, and only calls it sold out if it can't be had with the locked picks.
  claim if succeeds {
    is_in_stock = any listing in shop.listings {
      listing.item == item and has_all(listing, locked) and listing.is_available
    }

    result.outcome == if is_in_stock { :available(item) } else { :sold_out(item) }
  }

  spec picks = shop.picked
  spec at = find_best(shop.listings, :item(item), locked, picks) else 0
  shop.open_item(item)
  spec target = shop.listings[at]
  prove shop.picked == after_taking(target, picks)
  proof taking.taking_picks_each_row(target, picks)
  shown = shop.view()
  proof selection.picks_are_shown(selection_in(shown), shop.listings, shop.picked)
  proof what_is_shown_is_the_item(shop, shown, target)
  shown
}

// Opens an item twice, and returns the Picker as it was in between.
fn follow_link_twice(edit shop: Picker, item: Str) -> Picker {
  // The second call is never refused, and changes nothing.
  claim succeeds
    == exists_with(shop.listings, :item(item), in_locked_rows(old shop.picked, shop.locked))
  claim if succeeds { identical(shop, result) }

  spec picks = shop.picked
  spec locked = in_locked_rows(picks, shop.locked)
  spec at = find_best(shop.listings, :item(item), locked, picks) else 0
  shop.open_item(item)
  spec target = shop.listings[at]
  prove shop.picked == after_taking(target, picks)
  proof taking.taking_picks_each_row(target, picks)
  between = copy shop
  spec locked_now = in_locked_rows(between.picked, shop.locked)
  prove ranking.is_candidate(target, :item(item), locked_now)
  prove every pick in locked { locked_now.has(pick) }
  spec again = find_best(shop.listings, :item(item), locked_now, between.picked) else 0
  shop.open_item(item)
  spec second = shop.listings[again]
  prove ranking.is_candidate(second, :item(item), locked)
  prove ranking.is_as_close(second, target, between.picked)
  prove has_all(second, between.picked)
  prove second.values == target.values
  prove kept_by(second, between.picked) == between.picked
  prove taking.as_picks(second).filter(pick => not between.picked.has(pick)).size == 0
  between
}

// Opens an item that may be blocked.
fn follow_blocked_link(edit shop: Picker, item: Str) {
  // The item exists with all of the locked picks that the refusal doesn't name, so unlocking just
  // those that it names is enough.
  claim if fails Blocked(refusal) {
    any listing in shop.listings {
      listing.item == item and every pick in shop.picked {
        if shop.locked.has(pick.row) and not pick.is_in(listing) {
          refusal.blocked_by.has(Choice { row: shop.rows[pick.row].name, value: pick.value })
        }
      }
    }
  }

  spec locked = in_locked_rows(shop.picked, shop.locked)
  prove every target in shop.listings {
    every pick in lost_by(target, locked) {
      named_by_row(lost_by(target, locked), shop.rows, shop.rows.size)
        .has(Choice { row: shop.rows[pick.row].name, value: pick.value })
    }
  } by {
    pick_lists.just_the_picks_are_named(lost_by(target, locked), shop.rows)
  }

  shop.open_item(item)
}
