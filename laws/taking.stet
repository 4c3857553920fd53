// What a person can rely on when they're offered alternatives, or take a whole combination.

part of picker

// Tries to take any values at all.
fn take_anything(edit shop: Picker, values: [Text]) {
  // No locked pick is lost.
  claim every pick in old shop.picked {
    if (old shop.locked).has(pick.row) { shop.picked.has(pick) }
  }

  shop.take_combination(values)
}

// Takes one of the alternatives that were listed, and returns the outcome that the person sees
// next.
fn take_listed(
  edit shop: Picker,
  found: [Alternative],
  limit: Size,
  chosen: Alternative,
) -> Outcome {
  proved require are_right_alternatives(
    found, shop.rows, shop.listings, shop.picked, shop.locked, limit,
  )
  proved require found.has(chosen)

  claim succeeds and result == :available(chosen.item)

  // It named just the picks that were lost.
  claim every choice: Choice {
    chosen.gives_up.has(choice) == any row, named in shop.rows {
      named.name == choice.row
        and (old shop.picked).has(Pick { row, value: choice.value })
        and not shop.picked.has(Pick { row, value: choice.value })
    }
  }

  spec picks = shop.picked
  spec at = shop.listings.find_where(listing => listing.values == chosen.values) else 0
  prove at < shop.listings.size
    and alternatives.qualifies(shop.listings[at], picks, shop.locked)
    and alternatives.stands_for(chosen, shop.listings[at], shop.rows, picks)
  spec target = shop.listings[at]
  prove lost_by(target, in_locked_rows(picks, shop.locked)).size == 0
  proof taking.taking_picks_each_row(target, picks)
  proof pick_lists.just_the_picks_are_named(lost_by(target, picks), shop.rows)
  shop.take_combination(chosen.values)
  prove shop.picked == after_taking(target, picks)
  prove every listing in shop.listings {
    if has_all(listing, shop.picked) { listing.values == target.values }
  }

  shop.outcome()
}

// Whatever is in stock with the locked picks is listed, unless the list is full of alternatives
// that cost no more picks.
internal proof fn no_closer_one_is_left_out(
  shop: Picker,
  found: [Alternative],
  limit: Size,
  rival: Listing,
) {
  require are_right_alternatives(found, shop.rows, shop.listings, shop.picked, shop.locked, limit)
  require shop.listings.has(rival), rival.is_available
  require every pick in shop.picked { pick.is_in(rival) or not shop.locked.has(pick.row) }
  require every listed in found { listed.values != rival.values }

  claim found.size == limit
  claim every listed in found {
    any listing in shop.listings {
      listing.values == listed.values
        and shop.picked.count(pick => pick.is_in(listing))
          >= shop.picked.count(pick => pick.is_in(rival))
    }
  }
}
