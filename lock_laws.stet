// More of what laws.stet says, for a person who locks rows and takes alternatives. It's only here
// for its proofs.

part of picker

// Clicks on an option that the view called blocked.
fn click_blocked(edit shop: Picker, row: Size, option: Option) {
  proved require row < shop.rows.size and shop.has_value(row, option.value)
  proved require view.is_right_option(
    option, shop.rows, shop.listings, shop.picked, shop.locked, row,
  )
  proved require option.label == :blocked

  // The refusal names the same picks as the preview did.
  claim fails Blocked(refusal) and refusal.blocked_by == option.blocked_by

  spec picks = shop.picked
  spec clicked = Pick { row, value: option.value }
  blockers = shop.click_on(Choice { row: shop.rows[row].name, value: option.value }).blocked_by
  prove every named: List<Choice> {
    if names_the_blockers(named, shop.rows, shop.listings, picks, shop.locked, clicked) {
      named == named_by_row(blockers, shop.rows, shop.rows.size)
    }
  } by {
    view.named_blockers_are(blockers, named, shop.rows, shop.listings, picks, shop.locked, clicked)
  }

  shop.pick(shop.rows[row].name, option.value)
}

// Unlocking just the rows that a blocked value names is enough. `left` has the locks that remain.
internal proof fn unlocking_unblocks(shop: Picker, clicked: Pick, named: [Choice], left: Locks) {
  require names_the_blockers(named, shop.rows, shop.listings, shop.picked, shop.locked, clicked)
  require every at, row in shop.rows {
    left.has(at) == (shop.locked.has(at) and every choice in named { choice.row != row.name })
  }

  claim not is_blocked(shop.listings, shop.picked, left, clicked)

  prove every blockers: List<Pick> {
    if click.are_in_the_way(blockers, shop.listings, shop.picked, shop.locked, clicked)
        and named == named_by_row(blockers, shop.rows, shop.rows.size) {
      not is_blocked(shop.listings, shop.picked, left, clicked)
    }
  } by {
    pick_lists.just_the_picks_are_named(blockers, shop.rows)
    prove every pick in shop.picked { pick.row < shop.rows.size }
    prove every pick in shop.picked {
      if blockers.has(pick) {
        named.has(Choice { row: shop.rows[pick.row].name, value: pick.value })
      }
    }

    prove every pick in shop.picked {
      if left.has(pick.row) { shop.locked.has(pick.row) and not blockers.has(pick) }
    }

    prove every pick in in_locked_rows(in_other_rows(shop.picked, clicked.row), left) {
      in_locked_rows(in_other_rows(shop.picked, clicked.row), shop.locked).has(pick)
        and not blockers.has(pick)
    }
  }
}

// Tries to take any values at all.
fn take_anything(edit shop: Picker, values: [Text]) {
  // No locked pick is lost.
  claim every pick in old shop.picked {
    if (old shop.locked).has(pick.row) { shop.picked.has(pick) }
  }

  shop.take_combination(values)
}

// Takes one of the alternatives that were listed, and returns the outcome that the person sees
// next.
fn take_listed(
  edit shop: Picker,
  found: [Alternative],
  limit: Size,
  chosen: Alternative,
) -> Outcome {
  proved require are_right_alternatives(
    found, shop.rows, shop.listings, shop.picked, shop.locked, limit,
  )
  proved require found.has(chosen)

  claim succeeds and result == :available(chosen.item)

  // It named just the picks that were lost.
  claim every choice: Choice {
    chosen.gives_up.has(choice) == any row, named in shop.rows {
      named.name == choice.row
        and (old shop.picked).has(Pick { row, value: choice.value })
        and not shop.picked.has(Pick { row, value: choice.value })
    }
  }

  spec picks = shop.picked
  spec at = shop.listings.find_where(listing => listing.values == chosen.values) else 0
  prove at < shop.listings.size
    and alternatives.qualifies(shop.listings[at], picks, shop.locked)
    and alternatives.stands_for(chosen, shop.listings[at], shop.rows, picks)
  spec target = shop.listings[at]
  prove lost_by(target, in_locked_rows(picks, shop.locked)).size == 0
  proof taking.taking_picks_each_row(target, picks)
  proof pick_lists.just_the_picks_are_named(lost_by(target, picks), shop.rows)
  shop.take_combination(chosen.values)
  prove shop.picked == after_taking(target, picks)
  prove every listing in shop.listings {
    if has_all(listing, shop.picked) { listing.values == target.values }
  }

  shop.outcome()
}

// Whatever is in stock with the locked picks is listed, unless the list is full of alternatives
// that cost no more picks.
internal proof fn no_closer_one_is_left_out(
  shop: Picker,
  found: [Alternative],
  limit: Size,
  rival: Listing,
) {
  require are_right_alternatives(found, shop.rows, shop.listings, shop.picked, shop.locked, limit)
  require shop.listings.has(rival), rival.is_available
  require every pick in shop.picked { pick.is_in(rival) or not shop.locked.has(pick.row) }
  require every listed in found { listed.values != rival.values }

  claim found.size == limit
  claim every listed in found {
    any listing in shop.listings {
      listing.values == listed.values
        and shop.picked.count(pick => pick.is_in(listing))
          >= shop.picked.count(pick => pick.is_in(rival))
    }
  }
}

// Restores a saved session's locks, either before or after `restore` does its picks.
fn restore_locks(edit shop: Picker, saved: Picker) {
  proved require shop.locked.is_empty() and shop.rows == saved.rows

  claim succeeds and shop.picked == old shop.picked
  claim every row in 0..shop.rows.size { shop.locked.has(row) == saved.locked.has(row) }

  names = saved.locks()
  prove every at, row in saved.rows { names.has(row.name) == saved.locked.has(at) }
  prove every name in names {
    any row in saved.rows { row.name == name }
  }

  for done, name in names {
    invariant shop.rows == saved.rows and shop.picked == old shop.picked
    invariant every at, row in shop.rows { shop.locked.has(at) == names[..done].has(row.name) }

    shop.lock(name)
  }
}
