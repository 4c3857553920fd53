// What a click may never do to a person's picks, with or without locks.

part of picker

// Clicks on a value that the view labeled, as a screen would.
fn click_labeled(edit shop: Picker, row: Size, value: Text, label: Label) {
  proved require row < shop.rows.size and shop.find_row(shop.rows[row].name) == row
  proved require shop.has_value(row, value)
  proved require click.is_right_label(label, shop.listings, shop.picked, shop.locked, Pick {
    row,
    value,
  })

  // The click is taken, unless the label said that it's blocked.
  claim if label == :blocked {
    fails and shop.picked == old shop.picked
  } else {
    succeeds and shop.picked.has(Pick { row, value })
  }

  // No other row loses a pick that's locked.
  claim every pick in old shop.picked {
    if pick.row != row and (old shop.locked).has(pick.row) { shop.picked.has(pick) }
  }

  // A value is never blocked if some combination has it with the other rows' locked picks.
  claim every listing in shop.listings {
    if label == :blocked and listing.values[row] == value {
      any pick in old shop.picked {
        pick.row != row and shop.locked.has(pick.row) and not pick.is_in(listing)
      }
    }
  }

  // Nothing is ever picked for the person.
  claim every pick in shop.picked { pick == Pick { row, value } or (old shop.picked).has(pick) }

  // Only a value that's labeled sold out leads to a dead end.
  claim if label != :blocked {
    (label == :sold_out) == not selection.leads_to_available(shop.listings, shop.picked)
  }

  // A compatible value costs no pick in another row, and a conflicting one does.
  claim if label is :compatible | :conflict {
    (label == :compatible)
      == every pick in old shop.picked { pick.row == row or shop.picked.has(pick) }
  }

  spec others = in_other_rows(shop.picked, row)
  spec locked = in_locked_rows(others, shop.locked)
  prove every listing in shop.listings {
    if label == :blocked and listing.values[row] == value { not has_all(listing, locked) }
  }

  shop.pick(shop.rows[row].name, value)
  prove shop.picked.has(Pick { row, value })
  prove every pick in locked { shop.picked.has(pick) }

  // Without this, the proof about dead ends takes a long search.
  prove every listing in shop.listings {
    if has_all(listing, shop.picked) {
      Pick { row, value }.is_in(listing) and has_all(listing, locked)
    }
  }

  prove if every pick in others { shop.picked.has(pick) } {
    exists_with(shop.listings, :value(Pick { row, value }), others)
  } by {
    // Without this, the proof takes a long search.
    prove every listing in shop.listings {
      if has_all(listing, shop.picked) {
        ranking.is_candidate(listing, :value(Pick { row, value }), others)
      }
    }
  }
}

// Clicks on an option of the view `before`, and returns the view that the person sees next.
fn click_previewed(edit shop: Picker, before: View, row: Size, option: Option) -> View {
  proved require is_right_view(before, shop.rows, shop.listings, shop.picked, shop.locked)
  proved require row < before.rows.size and before.rows[row].options.has(option)

  // Whatever is offered and isn't blocked can be clicked, and is then shown as picked.
  claim succeeds and is_right_view(result, shop.rows, shop.listings, shop.picked, shop.locked)
  claim succeeds
    and (option.label == :blocked or result.rows[row].selected == :picked(option.value))

  // The preview had the outcome, and listed just the other rows that changed, in order.
  claim succeeds and describes(option, shop.rows, row, selection_in(before), selection_in(result))

  // A blocked value's preview is of nothing happening.
  claim if option.label == :blocked {
    option.changes.is_empty() and option.outcome == before.outcome
  }

  // No pick in another row is lost without a warning, and no warning is a false alarm.
  claim every choice: Choice {
    option.gives_up().has(choice)
      == view.is_lost(choice, shop.rows, old shop.picked, shop.picked, row)
  }

  spec picks = shop.picked
  shop.pick(before.rows[row].name, option.value) catch Blocked(_) {}
  after = shop.view()
  spec now = selection_in(before)
  spec next = selection_in(after)
  proof selection.picks_are_shown(next, shop.listings, shop.picked)
  proof view.preview_comes_true(
    option, shop.rows, shop.listings, picks, shop.locked, row, shop.picked, now, next,
  )
  prove if option.label == :blocked { now == next } by {
    prove shop.picked == picks
    selection.selection_is_unique(now, next, shop.listings, picks)
  }

  prove if now == next { view.changed_rows(row, now, next, shop.rows.size).size == 0 }
  proof view.warnings_come_true(option, shop.rows, picks, row, shop.picked, now, next)
  after
}

// Clicks on an option that the view called blocked.
fn click_blocked(edit shop: Picker, row: Size, option: Option) {
  proved require row < shop.rows.size and shop.has_value(row, option.value)
  proved require view.is_right_option(
    option, shop.rows, shop.listings, shop.picked, shop.locked, row,
  )
  proved require option.label == :blocked

  // The refusal names the same picks as the preview did.
  claim fails Blocked(refusal) and refusal.blocked_by == option.blocked_by

  spec picks = shop.picked
  spec clicked = Pick { row, value: option.value }
  blockers = shop.click_on(Choice { row: shop.rows[row].name, value: option.value }).blocked_by
  prove every named: List<Choice> {
    if names_the_blockers(named, shop.rows, shop.listings, picks, shop.locked, clicked) {
      named == named_by_row(blockers, shop.rows, shop.rows.size)
    }
  } by {
    view.named_blockers_are(blockers, named, shop.rows, shop.listings, picks, shop.locked, clicked)
  }

  shop.pick(shop.rows[row].name, option.value)
}

// Nothing that's available with the clicked value and the locked picks would have let the person
// keep more picks.
internal proof fn no_pick_is_lost_needlessly(
  shop: Picker,
  clicked: Pick,
  after: [Pick],
  rival: Listing,
) {
  require is_right_repair(after, shop.listings, shop.picked, shop.locked, clicked)
  require shop.listings.has(rival), rival.is_available, clicked.is_in(rival)
  require every pick in shop.picked {
    if pick.row != clicked.row and shop.locked.has(pick.row) { pick.is_in(rival) }
  }

  spec others = in_other_rows(shop.picked, clicked.row)

  claim after.size >= others.count(pick => pick.is_in(rival)) + 1

  prove has_all(rival, in_locked_rows(others, shop.locked))
}

// Unlocking just the rows that a blocked value names is enough. `left` has the locks that remain.
internal proof fn unlocking_unblocks(shop: Picker, clicked: Pick, named: [Choice], left: Locks) {
  require names_the_blockers(named, shop.rows, shop.listings, shop.picked, shop.locked, clicked)
  require every at, row in shop.rows {
    left.has(at) == (shop.locked.has(at) and every choice in named { choice.row != row.name })
  }

  claim not is_blocked(shop.listings, shop.picked, left, clicked)

  prove every blockers: List<Pick> {
    if click.are_in_the_way(blockers, shop.listings, shop.picked, shop.locked, clicked)
        and named == named_by_row(blockers, shop.rows, shop.rows.size) {
      not is_blocked(shop.listings, shop.picked, left, clicked)
    }
  } by {
    pick_lists.just_the_picks_are_named(blockers, shop.rows)
    prove every pick in shop.picked { pick.row < shop.rows.size }
    prove every pick in shop.picked {
      if blockers.has(pick) {
        named.has(Choice { row: shop.rows[pick.row].name, value: pick.value })
      }
    }

    prove every pick in shop.picked {
      if left.has(pick.row) { shop.locked.has(pick.row) and not blockers.has(pick) }
    }

    prove every pick in in_locked_rows(in_other_rows(shop.picked, clicked.row), left) {
      in_locked_rows(in_other_rows(shop.picked, clicked.row), shop.locked).has(pick)
        and not blockers.has(pick)
    }
  }
}
