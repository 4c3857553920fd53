// The harm that must never come to the person who clicks, stated without the rules for repairs.
// It's only here for its proofs.

part of picker

// Clicks on a value that the view labeled, as a screen would.
fn click_labeled(edit shop: Picker, row: Size, value: Text, label: Label) {
  proved require row < shop.rows.size and shop.find_row(shop.rows[row].name) == row
  proved require shop.has_value(row, value)
  proved require click.is_right_label(label, shop.listings, shop.picked, shop.locked, Pick {
    row,
    value,
  })

  // The click is taken, unless the label said that it's blocked.
  claim if label == :blocked {
    fails and shop.picked == old shop.picked
  } else {
    succeeds and shop.picked.has(Pick { row, value })
  }

  // No other row loses a pick that's locked.
  claim every pick in old shop.picked {
    if pick.row != row and (old shop.locked).has(pick.row) { shop.picked.has(pick) }
  }

  // A value is never blocked if some combination has it with the other rows' locked picks.
  claim every listing in shop.listings {
    if label == :blocked and listing.values[row] == value {
      any pick in old shop.picked {
        pick.row != row and shop.locked.has(pick.row) and not pick.is_in(listing)
      }
    }
  }

  // Nothing is ever picked for the person.
  claim every pick in shop.picked { pick == Pick { row, value } or (old shop.picked).has(pick) }

  // Only a value that's labeled sold out leads to a dead end.
  claim if label != :blocked {
    (label == :sold_out) == not selection.leads_to_available(shop.listings, shop.picked)
  }

  // A compatible value costs no pick in another row, and a conflicting one does.
  claim if label is :compatible | :conflict {
    (label == :compatible)
      == every pick in old shop.picked { pick.row == row or shop.picked.has(pick) }
  }

  spec others = in_other_rows(shop.picked, row)
  spec locked = in_locked_rows(others, shop.locked)
  prove every listing in shop.listings {
    if label == :blocked and listing.values[row] == value { not has_all(listing, locked) }
  }

  shop.pick(shop.rows[row].name, value)
  prove shop.picked.has(Pick { row, value })
  prove every pick in locked { shop.picked.has(pick) }
  prove if every pick in others { shop.picked.has(pick) } {
    exists_with(shop.listings, :value(Pick { row, value }), others)
  } by {
    // Without this, the proof takes a long search.
    prove every listing in shop.listings {
      if has_all(listing, shop.picked) {
        ranking.is_candidate(listing, :value(Pick { row, value }), others)
      }
    }
  }
}

// Clicks on an option of the view `before`, and returns the view that the person sees next.
fn click_previewed(edit shop: Picker, before: View, row: Size, option: Option) -> View {
  proved require is_right_view(before, shop.rows, shop.listings, shop.picked, shop.locked)
  proved require row < before.rows.size and before.rows[row].options.has(option)

  // Whatever is offered and isn't blocked can be clicked, and is then shown as picked.
  claim succeeds and is_right_view(result, shop.rows, shop.listings, shop.picked, shop.locked)
  claim succeeds
    and (option.label == :blocked or result.rows[row].selected == :picked(option.value))

  // The preview had the outcome, and listed just the other rows that changed, in order.
  claim succeeds and describes(option, shop.rows, row, selection_in(before), selection_in(result))

  // A blocked value's preview is of nothing happening.
  claim if option.label == :blocked {
    option.changes.is_empty() and option.outcome == before.outcome
  }

  // No pick in another row is lost without a warning, and no warning is a false alarm.
  claim every choice: Choice {
    option.gives_up().has(choice)
      == view.is_lost(choice, shop.rows, old shop.picked, shop.picked, row)
  }

  spec picks = shop.picked
  shop.pick(before.rows[row].name, option.value) catch Blocked(_) {}
  after = shop.view()
  spec now = selection_in(before)
  spec next = selection_in(after)
  proof selection.picks_are_shown(next, shop.listings, shop.picked)
  proof view.preview_comes_true(
    option, shop.rows, shop.listings, picks, shop.locked, row, shop.picked, now, next,
  )
  prove if option.label == :blocked { now == next } by {
    prove shop.picked == picks
    selection.selection_is_unique(now, next, shop.listings, picks)
  }

  prove if now == next { view.changed_rows(row, now, next, shop.rows.size).size == 0 }
  proof view.warnings_come_true(option, shop.rows, picks, row, shop.picked, now, next)
  after
}

// Picks a saved session's values one by one, on a catalog that has lost nothing. The stock may have
// changed since it was saved, and any rows may be locked already.
fn restore(edit shop: Picker, saved: Picker) {
  proved require shop.picked.is_empty() and shop.rows == saved.rows
  proved require every before in saved.listings {
    any listing in shop.listings { listing.values == before.values }
  }

  // No pick is refused or lost, and each is as old as it was.
  claim succeeds and shop.picked == saved.picked
  claim identical(shop.locked, old shop.locked)

  for age, choice in saved.picks() {
    invariant shop.picked == saved.picked[..age]

    spec next = saved.picked[age]
    proof pick_lists.rows_differ(saved.picked)
    prove in_other_rows(shop.picked, next.row) == shop.picked
    prove exists_with(shop.listings, :value(next), shop.picked)
    shop.pick(choice.row, choice.value)
  }
}

// Makes a copy for a new visitor. Apart from the picks and locks, all that a Picker holds is
// shared, so a large catalog can't make a copy cost more.
fn welcome_visitor(shop: Picker) -> Picker {
  claim never allocates

  Picker { ..shop, picked: [], locked: Set() }
}

// Nothing that's available with the clicked value and the locked picks would have let the person
// keep more picks.
internal proof fn no_pick_is_lost_needlessly(
  shop: Picker,
  clicked: Pick,
  after: [Pick],
  rival: Listing,
) {
  require is_right_repair(after, shop.listings, shop.picked, shop.locked, clicked)
  require shop.listings.has(rival), rival.is_available, clicked.is_in(rival)
  require every pick in shop.picked {
    if pick.row != clicked.row and shop.locked.has(pick.row) { pick.is_in(rival) }
  }

  spec others = in_other_rows(shop.picked, clicked.row)

  claim after.size >= others.count(pick => pick.is_in(rival)) + 1

  prove has_all(rival, in_locked_rows(others, shop.locked))
}

// Nobody is told of an item that differs from what the rows show, or is misled about its stock.
pub proof fn item_is_what_is_shown(shop: Picker, shown: View, item: Text) {
  require is_right_view(shown, shop.rows, shop.listings, shop.picked, shop.locked)
  require shown.outcome == :available(item) or shown.outcome == :sold_out(item)

  claim any listing in shop.listings {
    listing.item == item
      and listing.is_available == (shown.outcome is :available(_))
      and shows(shown, listing)
  }

  prove every only in shop.listings {
    if selection.is_only_possibility(only, shop.listings, shop.picked) { shows(shown, only) }
  } by {
    prove every row in 0..shop.rows.size {
      selection.is_forced(only.values[row], shop.listings, shop.picked, row)
    }
  }
}

// Rows that show a combination always resolve to its item, so they can't stand for two.
pub proof fn what_is_shown_is_the_item(shop: Picker, shown: View, listing: Listing) {
  require is_right_view(shown, shop.rows, shop.listings, shop.picked, shop.locked)
  require shop.listings.has(listing), shows(shown, listing)

  claim shown.outcome
    == if listing.is_available { :available(listing.item) } else { :sold_out(listing.item) }

  prove every other in shop.listings {
    if selection.is_possible(other, shop.listings, shop.picked) { other.values == listing.values }
  }
}

// A row is never filled in while it offers another value that's compatible.
pub proof fn automatic_choice_hides_nothing(shop: Picker, shown: View, row: Size, value: Text) {
  require is_right_view(shown, shop.rows, shop.listings, shop.picked, shop.locked)
  require row < shown.rows.size and shown.rows[row].selected == :automatic(value)

  claim every option in shown.rows[row].options {
    option.value == value or option.label != :compatible
  }
}

// Whatever is picked, every value of every combination is there to be clicked.
pub proof fn every_value_is_offered(shop: Picker, shown: View, listing: Listing, row: Size) {
  require is_right_view(shown, shop.rows, shop.listings, shop.picked, shop.locked)
  require shop.listings.has(listing), row < shown.rows.size

  claim any option in shown.rows[row].options { option.value == listing.values[row] }

  prove view.in_use(shop.rows[row].values, shop.listings, row).has(listing.values[row])
}

pub spec fn shows(shown: View, listing: Listing) -> Bool {
  shown.rows.size == listing.values.size and every row, value in listing.values {
    match shown.rows[row].selected {
      :empty => false
      :picked(chosen) | :automatic(chosen) => chosen == value
    }
  }
}
