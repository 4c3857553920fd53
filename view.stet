// Puts together all that a screen needs to draw the rows.

part proofs/view

import ./catalog { Choice, Listing, Row }
import ./click { Label, are_in_the_way, is_compatible, is_right_label, is_right_repair }
import ./pick_lists { Locks, Pick, in_row_order, is_one_per_row, named_by_row }
import ./selection {
  Outcome, Selected, Selection, is_right_for_row, is_right_outcome, is_right_selection, select,
}

pub data View { rows: List<RowView>, outcome: Outcome }

// The options are in the row's own order. A value that's in no combination is left out, since no
// click on it could lead anywhere.
pub data RowView { name: Text, selected: Selected, options: List<Option>, is_locked: Bool = false }

// A value that can be clicked, with a preview: the other rows that the click would change, in the
// rows' order, and the outcome that it would have. If it's blocked, nothing would change, and
// `blocked_by` has the locked picks that are in the way, in the rows' order.
pub data Option {
  value: Text,
  label: Label,
  changes: List<Change>,
  outcome: Outcome,
  blocked_by: List<Choice> = [],
}

// If `before` is `picked`, that pick is given up. Otherwise an automatic choice comes or goes.
pub data Change { row: Text, before: Selected, after: Selected }

pub fn View.row(self, name: Str) -> read RowView? {
  claim if result is some(found) {
    found.name == name and @rows.has(found)
  } else {
    every row in @rows { row.name != name }
  }

  @rows.first_where(row => row.name == name)
}

pub fn RowView.option(self, value: Str) -> read Option? {
  claim if result is some(found) {
    found.value == value and @options.has(found)
  } else {
    every option in @options { option.value != value }
  }

  @options.first_where(option => option.value == value)
}

// Returns the picks that a click would give up.
pub fn Option.gives_up(self) -> List<Choice> {
  claim result.size == @changes.count(change => change.before is :picked(_))
  claim every choice: Choice { result.has(choice) == warns_of(self, choice) }

  @changes.filter_map(change => {
    :picked(value) = change.before else return none
    Choice { row: change.row, value }
  })
}

pub fn view_of(rows: [Row], listings: [Listing], picks: [Pick], locks: Locks) -> View {
  proved require every listing in listings { listing.values.size == rows.size }

  claim is_right_view(result, rows, listings, picks, locks)

  now = select(listings, rows.size, picks)
  View {
    rows: List.filled_by(rows.size, row => RowView {
      name: rows[row].name,
      selected: now.rows[row],
      options: options_in(rows, listings, picks, locks, now, row),
      is_locked: locks.has(row),
    }),
    outcome: now.outcome,
  }
}

fn options_in(
  rows: [Row],
  listings: [Listing],
  picks: [Pick],
  locks: Locks,
  now: Selection,
  row: Size,
) -> List<Option> {
  proved require now.rows.size == rows.size, is_right_selection(now, listings, picks)
  proved require row < rows.size, every listing in listings { listing.values.size == rows.size }

  claim are_right_options(result, rows, listings, picks, locks, row)

  // Each click looks only at its own group, so the work doesn't grow with the number of values.
  groups = listings.group_by(listing => listing.values.get(row))
  var options = List<Option>()
  for at, value in rows[row].values {
    invariant options.map(option => option.value) == in_use(rows[row].values[..at], listings, row)
    invariant every option in options { is_right_option(option, rows, listings, picks, locks, row) }

    offers = groups.get(value) else continue
    clicked = Pick { row, value }
    answer = click.click(offers, picks, locks, clicked)
    proof click.offers_are_enough(listings, offers, picks, locks, clicked, answer)
    blocked_by = in_row_order(answer.blocked_by, rows)
    next = if answer.label == :blocked {
      copy now
    } else {
      selected = select(offers, rows.size, answer.picks)
      prove answer.picks.has(clicked)  // So no listing outside the group matches these picks.
      proof selection.matches_are_enough(selected, listings, offers, answer.picks)
      selected
    }

    changes = changes_beside(row, rows, now, next)
    spec previewed = next  // The option takes its outcome.
    option = Option { value, label: answer.label, changes, outcome: next.outcome, blocked_by }
    proof preview_is_right(option, rows, listings, picks, locks, row, answer.picks, now, previewed)
    options.push(option)
  }

  options
}

fn changes_beside(clicked_row: Size, rows: [Row], now: Selection, next: Selection) -> List<Change> {
  require now.rows.size == rows.size, next.rows.size == rows.size

  claim result == differences(clicked_row, rows, now, next, rows.size)

  var changes = List<Change>()
  for row, before in now.rows {
    invariant changes == differences(clicked_row, rows, now, next, row)

    after = next.rows[row]
    if row != clicked_row and before != after {
      changes.push(Change { row: rows[row].name, before, after })
    }
  }

  changes
}

// Returns the values that are compatible in `now` and not in `next`, two views of one catalog.
pub fn ruled_out(now: View, next: View) -> List<Choice> {
  proved require now.rows.size == next.rows.size
  proved require every row, shown in now.rows { shown.options.size == next.rows[row].options.size }

  claim every choice: Choice {
    result.has(choice) == any row in 0..now.rows.size {
      loses(now.rows[row], next.rows[row], choice, now.rows[row].options.size)
    }
  }

  var lost = List<Choice>()
  for row, shown in now.rows {
    // `lost` has just what the earlier rows lose.
    invariant every choice: Choice {
      lost.has(choice) == any done in 0..row {
        loses(now.rows[done], next.rows[done], choice, now.rows[done].options.size)
      }
    }

    spec earlier = lost
    for at, option in shown.options {
      invariant every choice: Choice {
        lost.has(choice) == (earlier.has(choice) or loses(shown, next.rows[row], choice, at))
      }

      if option.label == :compatible and next.rows[row].options[at].label != :compatible {
        lost.push(Choice { row: shown.name, value: option.value })
      }
    }
  }

  lost
}

// The claims are written in terms of these definitions, which are never compiled.

pub spec fn is_right_view(
  view: View,
  rows: [Row],
  listings: [Listing],
  picks: [Pick],
  locks: Locks,
) -> Bool {
  is_right_outcome(view.outcome, listings, picks)
    and view.rows.size == rows.size
    and every row, shown in view.rows {
      shown.name == rows[row].name
        and shown.is_locked == locks.has(row)
        and is_right_for_row(shown.selected, listings, picks, row)
        and are_right_options(shown.options, rows, listings, picks, locks, row)
    }
}

pub spec fn are_right_options(
  options: [Option],
  rows: [Row],
  listings: [Listing],
  picks: [Pick],
  locks: Locks,
  row: Size,
) -> Bool {
  options.map(option => option.value) == in_use(rows[row].values, listings, row)
    and every option in options { is_right_option(option, rows, listings, picks, locks, row) }
}

pub spec fn is_right_option(
  option: Option,
  rows: [Row],
  listings: [Listing],
  picks: [Pick],
  locks: Locks,
  row: Size,
) -> Bool {
  is_right_label(option.label, listings, picks, locks, Pick { row, value: option.value })
    and is_right_preview(option, rows, listings, picks, locks, row)
    and names_the_blockers(option.blocked_by, rows, listings, picks, locks, Pick {
      row,
      value: option.value,
    })
}

pub spec fn names_the_blockers(
  named: [Choice],
  rows: [Row],
  listings: [Listing],
  picks: [Pick],
  locks: Locks,
  clicked: Pick,
) -> Bool {
  opaque

  any blockers: List<Pick> {
    are_in_the_way(blockers, listings, picks, locks, clicked)
      and named == named_by_row(blockers, rows, rows.size)
  }
}

// The preview compares what the picks amount to now with what they would after the click's repair.
pub spec fn is_right_preview(
  option: Option,
  rows: [Row],
  listings: [Listing],
  picks: [Pick],
  locks: Locks,
  row: Size,
) -> Bool {
  opaque

  any repaired: List<Pick> {
    is_right_repair(repaired, listings, picks, locks, Pick { row, value: option.value })
      and any now: Selection {
        is_right_selection(now, listings, picks) and any next: Selection {
          is_right_selection(next, listings, repaired) and describes(option, rows, row, now, next)
        }
      }
  }
}

pub spec fn describes(
  option: Option,
  rows: [Row],
  row: Size,
  now: Selection,
  next: Selection,
) -> Bool {
  now.rows.size == rows.size
    and next.rows.size == rows.size
    and option.outcome == next.outcome
    and option.changes == differences(row, rows, now, next, rows.size)
}

// A change for each of the first `count` rows that differs, apart from the one that's clicked.
pub spec fn differences(
  clicked_row: Size,
  rows: [Row],
  now: Selection,
  next: Selection,
  count: Int,
) -> [Change] {
  changed_rows(clicked_row, now, next, count)
    .map(row => Change { row: rows[row].name, before: now.rows[row], after: next.rows[row] })
}

pub spec fn changed_rows(clicked_row: Size, now: Selection, next: Selection, count: Int) -> [Int] {
  range_list(0, count).filter(row => row != clicked_row and now.rows[row] != next.rows[row])
}

pub spec fn warns_of(option: Option, choice: Choice) -> Bool {
  any change in option.changes {
    change.row == choice.row and change.before == :picked(choice.value)
  }
}

// The choice was picked in a row other than the clicked one, and no longer is.
pub spec fn is_lost(
  choice: Choice,
  rows: [Row],
  before: [Pick],
  after: [Pick],
  clicked_row: Size,
) -> Bool {
  any row, named in rows {
    row != clicked_row
      and named.name == choice.row
      and before.has(Pick { row, value: choice.value })
      and not after.has(Pick { row, value: choice.value })
  }
}

pub spec fn selection_in(view: View) -> Selection {
  Selection { rows: view.rows.map(row => row.selected), outcome: view.outcome }
}

pub spec fn in_use(values: [Text], listings: [Listing], row: Size) -> [Text] {
  values.filter(value => any listing in listings { listing.values.get(row) == value })
}

// The choice is among the row's first `count` options, and its label stops being compatible.
pub spec fn loses(now: RowView, next: RowView, choice: Choice, count: Int) -> Bool {
  now.name == choice.row and any at in 0..count {
    now.options[at].value == choice.value
      and now.options[at].label == :compatible
      and next.options[at].label != :compatible
  }
}

pub spec fn is_ruled_out(
  choice: Choice,
  rows: [Row],
  listings: [Listing],
  before: [Pick],
  after: [Pick],
) -> Bool {
  any row, named in rows {
    named.name == choice.row
      and is_compatible(listings, before, Pick { row, value: choice.value })
      and not is_compatible(listings, after, Pick { row, value: choice.value })
  }
}
