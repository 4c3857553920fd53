// Lemmas about previews, and what a click rules out.

part of view

// Names the values that `is_right_preview` says exist.
proof fn preview_is_right(
  option: Option,
  rows: [Row],
  listings: [Listing],
  picks: [Pick],
  locks: Locks,
  row: Size,
  repaired: List<Pick>,
  now: Selection,
  next: Selection,
) {
  require is_right_repair(repaired, listings, picks, locks, Pick { row, value: option.value })
  require is_right_selection(now, listings, picks), is_right_selection(next, listings, repaired)
  require describes(option, rows, row, now, next)

  claim is_right_preview(option, rows, listings, picks, locks, row)
}

// A preview describes any repair and selections that follow the rules, since there's only one of
// each.
pub proof fn preview_comes_true(
  option: Option,
  rows: [Row],
  listings: [Listing],
  picks: [Pick],
  locks: Locks,
  row: Size,
  repaired: [Pick],
  now: Selection,
  next: Selection,
) {
  require listings.all_distinct(listing => listing.values), is_one_per_row(picks)
  require is_right_preview(option, rows, listings, picks, locks, row)
  require is_right_repair(repaired, listings, picks, locks, Pick { row, value: option.value })
  require now.rows.size == rows.size, is_right_selection(now, listings, picks)
  require next.rows.size == rows.size, is_right_selection(next, listings, repaired)

  claim describes(option, rows, row, now, next)

  clicked = Pick { row, value: option.value }
  click.repair_keeps_one_per_row(repaired, listings, picks, locks, clicked)
  prove every other: List<Pick> {
    if is_right_repair(other, listings, picks, locks, clicked) { other == repaired }
  } by {
    click.repair_is_unique(other, repaired, listings, picks, locks, clicked)
  }

  prove every other: Selection {
    if other.rows.size == rows.size and is_right_selection(other, listings, picks) { other == now }
  } by {
    selection.selection_is_unique(other, now, listings, picks)
  }

  prove every other: Selection {
    if other.rows.size == rows.size and is_right_selection(other, listings, repaired) {
      other == next
    }
  } by {
    selection.selection_is_unique(other, next, listings, repaired)
  }
}

pub proof fn warnings_come_true(
  option: Option,
  rows: [Row],
  picks: [Pick],
  row: Size,
  repaired: [Pick],
  now: Selection,
  next: Selection,
) {
  require describes(option, rows, row, now, next)
  require selection.shows_picks(now, picks), selection.shows_picks(next, repaired)

  claim every choice: Choice {
    warns_of(option, choice) == is_lost(choice, rows, picks, repaired, row)
  }
}

pub proof fn labels_show_what_is_ruled_out(
  now: View,
  next: View,
  rows: [Row],
  listings: [Listing],
  before: [Pick],
  after: [Pick],
  locks: Locks,
) {
  require every listing in listings { catalog.are_listed(listing.values, rows) }
  require is_right_view(now, rows, listings, before, locks)
  require is_right_view(next, rows, listings, after, locks)

  claim every row, shown in now.rows { shown.options.size == next.rows[row].options.size }
  claim every choice: Choice {
    is_ruled_out(choice, rows, listings, before, after) == any row in 0..now.rows.size {
      loses(now.rows[row], next.rows[row], choice, now.rows[row].options.size)
    }
  }

  prove every choice: Choice {
    every row in 0..rows.size {
      loses(now.rows[row], next.rows[row], choice, now.rows[row].options.size)
        == (rows[row].name == choice.row
          and is_compatible(listings, before, Pick { row, value: choice.value })
          and not is_compatible(listings, after, Pick { row, value: choice.value }))
    }
  } by {
    labels_line_up(now.rows[row].options, rows, listings, before, locks, row)
    labels_line_up(next.rows[row].options, rows, listings, after, locks, row)
  }
}

// Whatever is picked, each value has the same position among its row's options.
proof fn labels_line_up(
  options: [Option],
  rows: [Row],
  listings: [Listing],
  picks: [Pick],
  locks: Locks,
  row: Size,
) {
  require row < rows.size, are_right_options(options, rows, listings, picks, locks, row)

  spec values = in_use(rows[row].values, listings, row)

  claim options.size == values.size and every at, value in values {
    options[at].value == value
      and (options[at].label == :compatible) == is_compatible(listings, picks, Pick { row, value })
  }
}

pub proof fn named_blockers_are(
  blockers: [Pick],
  named: [Choice],
  rows: [Row],
  listings: [Listing],
  picks: [Pick],
  locks: Locks,
  clicked: Pick,
) {
  require are_in_the_way(blockers, listings, picks, locks, clicked)
  require names_the_blockers(named, rows, listings, picks, locks, clicked)

  claim named == named_by_row(blockers, rows, rows.size)

  prove every other: List<Pick> {
    if are_in_the_way(other, listings, picks, locks, clicked) { other == blockers }
  } by {
    click.blockers_are_unique(other, blockers, listings, picks, locks, clicked)
  }
}
