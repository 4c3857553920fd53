// A person's picks, and the ways to compare them with a listing or narrow them down.

import ./catalog { Choice, Listing, Row }

// A value that a person picked, in the row at this position. Lists of picks run oldest to newest.
pub data Pick { row: Size, value: Text }

// The positions of the rows that are locked.
pub type Locks = Set<Size>

pub fn Pick.is_in(self, listing: Listing) -> Bool {
  claim result == (@row < listing.values.size and listing.values[@row] == @value)

  listing.values.get(@row) == @value
}

pub fn matches(listing: Listing, picks: [Pick]) -> Bool {
  claim result == has_all(listing, picks)

  picks.all(pick => pick.is_in(listing))
}

// Returns the picks that could stay if the target were reached.
pub fn shared_with(target: Listing, picks: [Pick]) -> List<Pick> {
  claim result == kept_by(target, picks)

  picks.filter(pick => pick.is_in(target))
}

// Returns the picks that would have to go for the target to be reached.
pub fn missing_from(target: Listing, picks: [Pick]) -> List<Pick> {
  claim result == lost_by(target, picks)

  picks.filter(pick => not pick.is_in(target))
}

pub fn only_locked(picks: [Pick], locks: Locks) -> List<Pick> {
  claim result == in_locked_rows(picks, locks)

  picks.filter(pick => locks.has(pick.row))
}

// Names the picks for a screen, which lists them by row and not by age.
pub fn in_row_order(picks: [Pick], rows: [Row]) -> List<Choice> {
  claim result == named_by_row(picks, rows, rows.size)

  var choices = List<Choice>()
  for at, row in rows {
    // `choices` has the picks of the earlier rows.
    invariant choices == named_by_row(picks, rows, at)

    in_row = picks.filter(pick => pick.row == at)
    choices.append(in_row.map(pick => Choice { row: row.name, value: pick.value }))
  }

  choices
}

// The claims are written in terms of these definitions, which are never compiled.

pub spec fn is_one_per_row(picks: [Pick]) -> Bool {
  every row: Size { picks.count(pick => pick.row == row) <= 1 }
}

// This doesn't call `Pick.is_in`. If a `proved require` reaches ordinary code, a user's program
// can't prove `must not panic`.
pub spec fn has_all(listing: Listing, picks: [Pick]) -> Bool {
  every pick in picks { listing.values.get(pick.row) == pick.value }
}

pub spec fn kept_by(target: Listing, picks: [Pick]) -> [Pick] {
  picks.filter(pick => pick.is_in(target))
}

pub spec fn lost_by(target: Listing, picks: [Pick]) -> [Pick] {
  picks.filter(pick => not pick.is_in(target))
}

pub spec fn in_locked_rows(picks: [Pick], locks: Locks) -> [Pick] {
  picks.filter(pick => locks.has(pick.row))
}

pub spec fn in_other_rows(picks: [Pick], row: Size) -> [Pick] {
  picks.filter(pick => pick.row != row)
}

// The picks in the first `count` rows, by name and in the rows' order.
pub spec fn named_by_row(picks: [Pick], rows: [Row], count: Int) -> [Choice] {
  range_list(0, count).flat_map(row => {
    picks
      .filter(pick => pick.row == row)
      .map(pick => Choice { row: rows[row].name, value: pick.value })
  })
}

pub proof fn rows_differ(picks: [Pick]) {
  require is_one_per_row(picks)

  claim picks.all_distinct(pick => pick.row)
}

pub proof fn differing_rows_have_one_pick(picks: [Pick]) {
  require picks.all_distinct(pick => pick.row)

  claim is_one_per_row(picks)
}

pub proof fn just_the_picks_are_named(picks: [Pick], rows: [Row]) {
  claim every choice: Choice {
    named_by_row(picks, rows, rows.size).has(choice) == any row, named in rows {
      named.name == choice.row and picks.has(Pick { row, value: choice.value })
    }
  }
}
