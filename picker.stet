// Runs several rows of choices, such as a shirt's size and color, over a sparse list of the
// combinations that really exist.

pub module

must not panic

part errors, names

// The laws state the harm that must never come to a person, and are only there for their proofs. A
// law that makes calls is a private function, since nobody should run it. One that only reasons is
// a lemma, and is `internal`, since a private lemma that nothing cites counts as unused. Only
// laws/viewing.stet has lemmas that are meant for importers, and so `pub`.
part laws/clicking, laws/viewing, laws/taking, laws/opening, laws/sessions

import ./alternatives { are_right_alternatives, best_alternatives }
import ./catalog { Listing }
import ./click { Click, is_blocked, is_right_repair }
import ./pick_lists {
  Locks, Pick, has_all, in_locked_rows, in_other_rows, in_row_order, is_one_per_row, kept_by,
  lost_by, matches, missing_from, named_by_row, only_locked,
}
import ./ranking { exists_with, find_best, is_first_best }
import ./selection { is_right_outcome }
import ./stock { is_restocked, set_stock }
import ./taking { after_taking, picks_for }
import ./view {
  describes, is_right_view, is_ruled_out, names_the_blockers, ruled_out, selection_in, view_of,
}

pub type Row = catalog.Row
pub type Combination = catalog.Combination
pub type Choice = catalog.Choice
pub type CatalogError = catalog.CatalogError
pub type Outcome = selection.Outcome
pub type Selected = selection.Selected
pub type Label = click.Label
pub type View = view.View
pub type RowView = view.RowView
pub type Option = view.Option
pub type Change = view.Change
pub type Alternative = alternatives.Alternative

// A catalog, with one person's picks and locks. A copy has its own picks, locks and stock, but
// shares the rows, and the combinations until its stock changes.
pub type Picker {
  rows: Frozen<List<Row>>,
  listings: Frozen<List<Listing>>,
  picked: List<Pick>,
  locked: Locks,
}
  // The catalog stays valid, so a name means one thing, and a value for each row names one item.
  claim catalog.are_unambiguous(@rows)
  claim every listing in @listings { catalog.are_listed(listing.values, @rows) }
  claim @listings.all_distinct(listing => listing.values)
  // A row has at most one pick, and the picks always exist together.
  claim is_one_per_row(@picked)
  claim @picked.is_empty() or any listing in @listings { has_all(listing, @picked) }

// Starts with nothing picked or locked.
pub fn Picker.new(take rows: List<Row>, combinations: [Combination]) -> Picker fails CatalogError {
  claim never panics
  claim terminates
  claim succeeds == catalog.is_valid(old rows, combinations)
  claim if fails error { catalog.is_real_fault(error, old rows, combinations) }
  claim if succeeds {
    result.rows.value == old rows
      and result.picked.is_empty()
      and result.locked.is_empty()
      and result.listings.size == combinations.size
      and every at, combination in combinations { result.listings[at].value == combination }
  }

  catalog.check(rows, combinations)
  listings = combinations.map(combination => Frozen.of(combination))
  Picker { rows: Frozen.of(rows), listings: Frozen.of(listings), picked: [], locked: Set() }
}

// Makes this value the newest pick, unless it's blocked. If it doesn't exist together with the
// other rows' picks, as few unlocked ones as possible are given up, and the older ones in a tie.
pub fn Picker.pick(edit self, row: Str, value: Str) fails NotFound | Blocked {
  claim never panics
  claim terminates
  spec choice = Choice { row, value }
  spec clicked = (old self).as_pick(choice)
  claim if not @knows(choice) {
    fails NotFound(error) and @is_right_refusal(error, choice)
  } else if is_blocked(@listings, old @picked, @locked, clicked) {
    fails Blocked(blocked)
      and names_the_blockers(blocked.blocked_by, @rows, @listings, old @picked, @locked, clicked)
  } else {
    succeeds and is_right_repair(@picked, @listings, old @picked, @locked, clicked)
  }

  claim if fails { @picked == old @picked }
  claim identical(self, Picker { ..old self, picked: @picked })

  answer = @click_on(Choice { row, value })
  if answer.label == :blocked {
    fail Blocked { blocked_by: in_row_order(answer.blocked_by, @rows) }
  }

  @picked = answer.picks
}

// Picks a whole combination, such as an alternative, by its values in the rows' order. The picks
// that it shares keep their age, and its other values become the newest picks, in the rows' order.
pub fn Picker.take_combination(edit self, values: [Text]) fails TakeError {
  claim never panics
  claim terminates
  claim if every listing in @listings { listing.values != values } { fails :unknown }
  claim every target in @listings {
    if target.values == values {
      lacked = lost_by(target, in_locked_rows(old @picked, @locked))
      if not target.is_available {
        fails :sold_out(target.item)
      } else if lacked.size > 0 {
        fails :blocked(named) and named == named_by_row(lacked, @rows, @rows.size)
      } else {
        succeeds and @picked == after_taking(target, old @picked)
      }
    }
  }

  claim if fails { @picked == old @picked }
  claim identical(self, Picker { ..old self, picked: @picked })

  target = @listings.first_where(listing => listing.values == values) else fail :unknown
  if not target.is_available { fail :sold_out(target.item) }
  in_the_way = missing_from(target, only_locked(@picked, @locked))
  if not in_the_way.is_empty() { fail :blocked(in_row_order(in_the_way, @rows)) }
  proof taking.taking_picks_each_row(target, @picked)
  @picked = picks_for(target, @picked)
}

// Picks all of an item's values, as `take_combination` does, but even if it's sold out. Of its
// combinations that have every locked pick, an available one comes first, and then they rank as
// alternatives do. It's blocked if there's none.
pub fn Picker.open_item(edit self, item: Str) fails NotFound | Blocked {
  claim never panics
  claim terminates
  spec staying = in_locked_rows(old @picked, old @locked)
  claim if exists_with(@listings, :item(item), staying) {
    succeeds and any at, target in @listings {
      is_first_best(at, @listings, :item(item), staying, old @picked)
        and @picked == after_taking(target, old @picked)
    }
  } else if exists_with(@listings, :item(item), []) {
    fails Blocked(blocked) and any at, target in @listings {
      is_first_best(at, @listings, :item(item), [], staying)
        and blocked.blocked_by == named_by_row(lost_by(target, staying), @rows, @rows.size)
    }
  } else {
    fails NotFound(error) and error == :item(item)
  }

  claim if fails { @picked == old @picked }
  claim identical(self, Picker { ..old self, picked: @picked })

  locked = only_locked(@picked, @locked)
  best = find_best(@listings, :item(item), locked, @picked) else {
    nearest = find_best(@listings, :item(item), [], locked) else fail :item(item)
    fail Blocked { blocked_by: in_row_order(missing_from(@listings[nearest], locked), @rows) }
  }

  proof taking.taking_picks_each_row(@listings[best], @picked)
  @picked = picks_for(@listings[best], @picked)
}

// Takes back a row's pick, if it has one. The row is filled in again if it has one possibility.
pub fn Picker.clear(edit self, row: Str) fails NotFound {
  claim never panics
  claim terminates
  claim if @find_row(row) is some(at) {
    succeeds and @picked == in_other_rows(old @picked, at)
  } else {
    fails :row(row) and @picked == old @picked
  }

  claim identical(self, Picker { ..old self, picked: @picked })

  at = @find_row(row) else fail :row(row)
  @picked.retain(pick => pick.row != at)
}

pub fn Picker.clear_all(edit self) {
  claim never panics
  claim terminates
  claim identical(self, Picker { ..old self, picked: [] })

  @picked.clear()
}

// Protects the row's pick, now or whenever it has one, from changes in the other rows. The pick can
// still be cleared, or replaced by a click in its own row. An automatic choice isn't protected.
pub fn Picker.lock(edit self, row: Str) fails NotFound {
  claim never panics
  claim terminates
  claim if @find_row(row) is none { fails :row(row) } else { succeeds }
  claim every at: Size {
    @locked.has(at) == ((old @locked).has(at) or @find_row(row) == at)
  }

  claim identical(self, Picker { ..old self, locked: @locked })

  at = @find_row(row) else fail :row(row)
  @locked.add(at)
}

pub fn Picker.unlock(edit self, row: Str) fails NotFound {
  claim never panics
  claim terminates
  claim if @find_row(row) is none { fails :row(row) } else { succeeds }
  claim every at: Size {
    @locked.has(at) == ((old @locked).has(at) and @find_row(row) != at)
  }

  claim identical(self, Picker { ..old self, locked: @locked })

  at = @find_row(row) else fail :row(row)
  @locked.swap_remove(at)
}

// Marks every combination of these items as available or sold out. The picks are left alone, even
// if what they lead to sells out, but the labels and automatic choices follow at once.
pub fn Picker.set_available(edit self, items: [Text], is_available: Bool) fails NotFound {
  claim never panics
  claim terminates
  claim succeeds == every item in items {
    any listing in old @listings { listing.item == item }
  }

  claim if fails error {
    error is :item(item) and items.has(item) and every listing in @listings { listing.item != item }
  }

  claim if succeeds {
    is_restocked(@listings, old @listings, is_available, listing => items.has(listing.item))
  }

  claim if fails { identical(self, old self) }
  claim identical(self, Picker { ..old self, listings: @listings })

  unknown = set_stock(edit @listings, items, is_available, listing => listing.item)
  if unknown is some(item) { fail :item(item) }
}

// Marks just these combinations as available or sold out, each by its values in the rows' order.
// Otherwise it's like `set_available`.
pub fn Picker.set_combinations_available(edit self, combinations: [List<Text>], is_available: Bool)
    fails UnknownCombination {
  claim never panics
  claim terminates
  claim succeeds == every values in combinations {
    any listing in old @listings { listing.values == values }
  }

  claim if fails error {
    combinations.has(error.values) and every listing in @listings { listing.values != error.values }
  }

  claim if succeeds {
    is_restocked(
      @listings,
      old @listings,
      is_available,
      listing => combinations.has(listing.values),
    )
  }

  claim if fails { identical(self, old self) }
  claim identical(self, Picker { ..old self, listings: @listings })

  unknown = set_stock(edit @listings, combinations, is_available, listing => listing.values)
  if unknown is some(values) { fail UnknownCombination { values } }
}

// Returns what the person picked, oldest first, without the automatic choices.
pub fn Picker.picks(self) -> List<Choice> {
  claim never panics
  claim terminates
  claim @are_named(@picked, result)

  @picked.map(pick => Choice { row: @rows[pick.row].name, value: pick.value })
}

// Returns the names of the locked rows, in the rows' order.
pub fn Picker.locks(self) -> List<Text> {
  claim never panics
  claim terminates
  claim result == @locked_names(@rows.size)

  var names = List<Text>()
  for at, row in @rows {
    invariant names == @locked_names(at)

    if @locked.has(at) { names.push(row.name) }
  }

  names
}

// Returns a copy that has just these picks and locks, as `picks` and `locks` listed them. Nothing
// is repaired, so it fails unless the picks exist together, though they may be sold out.
pub fn Picker.restored(self, picks: [Choice], locks: [Text]) -> Picker
    fails NotFound | ConflictingPicks {
  claim never panics
  claim terminates
  claim if any choice in picks { not @knows(choice) } {
    fails NotFound(error)
      and any choice in picks { not @knows(choice) and @is_right_refusal(error, choice) }
  } else if any name in locks { @find_row(name) is none } {
    fails NotFound(error) and error is :row(name) and locks.has(name) and @find_row(name) is none
  } else if @exist_together(picks) {
    succeeds
      and @are_named(result.picked, picks)
      and identical(result, Picker { ..self, picked: result.picked, locked: result.locked })
      and every at, row in @rows { result.locked.has(at) == locks.has(row.name) }
  } else {
    fails ConflictingPicks(_)
  }

  picked = picks.map(choice => @find_pick(choice).0)
  locked = Set.of(locks.map(name => @find_row(name) else fail NotFound.row(name)))
  if Set.of(picked.map(pick => pick.row)).size < picked.size { fail ConflictingPicks {} }
  if not picked.is_empty() and not @listings.any(listing => matches(listing, picked)) {
    fail ConflictingPicks {}
  }

  Picker { ..self, picked, locked }
}

// Returns each row with what's chosen in it, and a label and a preview for each of its values.
pub fn Picker.view(self) -> View {
  claim never panics
  claim terminates
  claim is_right_view(result, @rows, @listings, @picked, @locked)

  view_of(@rows, @listings, @picked, @locked)
}

// Returns the values that are compatible now, and wouldn't be after a click on this one. It costs
// as much as two views, so call it for the value under the pointer and not for all of them. A
// blocked value rules nothing out.
pub fn Picker.rules_out(self, row: Str, value: Str) -> List<Choice> fails NotFound {
  claim never panics
  claim terminates
  spec clicked = Choice { row, value }
  claim succeeds == @knows(clicked)
  claim if fails error { @is_right_refusal(error, clicked) }
  claim if succeeds {
    every choice: Choice {
      result.has(choice)
        == is_ruled_out(choice, @rows, @listings, @picked, @click_on(clicked).picks)
    }
  }

  repaired = @click_on(Choice { row, value }).picks
  now = @view()
  next = view_of(@rows, @listings, repaired, @locked)
  proof view.labels_show_what_is_ruled_out(now, next, @rows, @listings, @picked, repaired, @locked)
  ruled_out(now, next)
}

// Returns where the picks lead, with the item once every row has a value.
pub fn Picker.outcome(self) -> Outcome {
  claim never panics
  claim terminates
  claim is_right_outcome(result, @listings, @picked)

  selection.select(@listings, @rows.size, @picked).outcome
}

// Returns up to `limit` available combinations that have every locked pick. Those that give up
// fewer picks come first, then those that keep newer ones, and then the catalog's order decides.
pub fn Picker.alternatives(self, limit: Size) -> List<Alternative> {
  claim never panics
  claim terminates
  claim are_right_alternatives(result, @rows, @listings, @picked, @locked, limit)

  best_alternatives(@rows, @listings, @picked, @locked, limit)
}

// Works out what a click would do, without making it.
fn Picker.click_on(self, choice: Choice) -> Click fails NotFound {
  claim if succeeds {
    clicked = @as_pick(choice)
    is_one_per_row(result.picks)
      and click.is_right_label(result.label, @listings, @picked, @locked, clicked)
      and is_right_repair(result.picks, @listings, @picked, @locked, clicked)
      and click.are_in_the_way(result.blocked_by, @listings, @picked, @locked, clicked)
  }

  (clicked, first) = @find_pick(choice)
  offers = @listings[first..].filter(listing => clicked.is_in(listing))
  answer = click.click(offers, @picked, @locked, clicked)
  proof click.offers_are_enough(@listings, offers, @picked, @locked, clicked, answer)
  proof click.repair_keeps_one_per_row(answer.picks, @listings, @picked, @locked, clicked)
  answer
}
