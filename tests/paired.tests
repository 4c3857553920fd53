// Makes each call on both the package and the slow model, and expects the same of them.

import picker { Blocked, Choice, ConflictingPicks, Picker }
import ./model { Model }
import ./shop { option }

pub data Pair { real: Picker, model: Model }

pub fn Pair.new(take model: Model) -> Pair {
  Pair { real: Picker(model.rows, model.combinations), model }
}

// Compares what they said of the click beforehand, and where they end up.
pub fn Pair.pick(edit self, clicked: Choice) {
  if not @model.exists([clicked]) {
    expect @real.pick(clicked.row, clicked.value) fails :value(clicked)
    return
  }

  expect @real.rules_out(clicked.row, clicked.value) == @model.rules_out(clicked)
  expect option(@real, clicked.row, clicked.value).gives_up() == @model.gives_up(clicked)
  if @model.label(clicked) == :blocked {
    blocked_by = @model.blocked_by(clicked)
    expect @real.pick(clicked.row, clicked.value) fails Blocked { blocked_by }
    var unlocked = copy @real
    for choice in blocked_by { unlocked.unlock(choice.row) }
    expect unlocked.pick(clicked.row, clicked.value) succeeds
  } else {
    @real.pick(clicked.row, clicked.value)
  }

  @model = @model.after(clicked)
  expect @real.picks() == @model.picks
}

pub fn Pair.take_combination(edit self, values: [Text]) {
  wanted = @model.choices_of(values)
  lacked = @model.by_row(@model.locked().filter(pick => not wanted.has(pick)))
  [target] = @model.having(wanted) else {
    expect @real.take_combination(values) fails :unknown
    return
  }

  if not target.is_available {
    expect @real.take_combination(values) fails :sold_out(target.item)
  } else if not lacked.is_empty() {
    expect @real.take_combination(values) fails :blocked(lacked)
  } else {
    @real.take_combination(values)
    expect @real.outcome() == :available(target.item)
    @model.picks.retain(pick => wanted.has(pick))
    for choice in wanted { @model.picks.push_unique(choice) }
  }

  expect @real.picks() == @model.picks
}

pub fn Pair.open_item(edit self, item: Str) {
  own = Model { ..@model, combinations: @model.combinations.filter(other => other.item == item) }
  locked = @model.locked()
  if own.combinations.is_empty() {
    expect @real.open_item(item) fails :item(item)
  } else if not own.exists(locked) {
    kept = own.most_kept(locked, [])
    blocked_by = @model.by_row(locked.filter(pick => not kept.has(pick)))
    expect @real.open_item(item) fails Blocked { blocked_by }
  } else {
    kept = locked + own.most_kept(@model.picks.filter(pick => not locked.has(pick)), locked)
    found = own.having(kept)
    target = found.first_where(other => other.is_available) else found[0]
    @real.open_item(item)
    expect @real.outcome() == if target.is_available { :available(item) } else { :sold_out(item) }
    @model.picks.retain(pick => kept.has(pick))
    for choice in @model.choices_of(target.values) { @model.picks.push_unique(choice) }
  }

  expect @real.picks() == @model.picks
}

pub fn Pair.restore(edit self, picks: [Choice], locks: [Text]) {
  names = @model.rows.map(row => row.name)
  if picks.first_where(pick => not @model.exists([pick])) is some(pick) {
    if names.has(pick.row) {
      expect @real.restored(picks, locks) fails :value(pick)
    } else {
      expect @real.restored(picks, locks) fails :row(pick.row)
    }
  } else if locks.first_where(name => not names.has(name)) is some(name) {
    expect @real.restored(picks, locks) fails :row(name)
  } else if names.any(name => picks.count(pick => pick.row == name) > 1)
      or (not picks.is_empty() and not @model.exists(picks)) {
    expect @real.restored(picks, locks) fails ConflictingPicks {}
  } else {
    @real = @real.restored(picks, locks)
    @model = Model { ..@model, picks, locks }
  }

  @expect_same_state()
}

pub fn Pair.clear(edit self, row: Str) {
  @real.clear(row)
  @model.picks.retain(pick => pick.row != row)
}

pub fn Pair.clear_all(edit self) {
  @real.clear_all()
  @model.picks.clear()
}

pub fn Pair.set_lock(edit self, row: Str, is_locked: Bool) {
  if is_locked {
    @real.lock(row)
    @model.locks.push(row)
  } else {
    @real.unlock(row)
    @model.locks.retain(name => name != row)
  }
}

pub fn Pair.set_available(edit self, items: [Text], is_available: Bool) {
  @real.set_available(items, is_available)
  for edit combination in @model.combinations {
    if items.has(combination.item) { combination.is_available = is_available }
  }
}

pub fn Pair.set_combinations_available(edit self, named: [List<Text>], is_available: Bool) {
  @real.set_combinations_available(named, is_available)
  for edit combination in @model.combinations {
    if named.has(combination.values) { combination.is_available = is_available }
  }
}

// They have the same picks, locks and stock.
pub fn Pair.expect_same_state(self) {
  expect @real.picks() == @model.picks
  expect @real.locks() == @model.rows.map(row => row.name).filter(name => @model.locks.has(name))

  // With no picks or locks, the alternatives are all that's on sale.
  expect @real.restored([], []).alternatives(100).map(found => found.values)
    == @model.combinations.filter(other => other.is_available).map(other => other.values)
}

// They would draw the same screen, with up to `limit` alternatives.
pub fn Pair.expect_same_screen(self, limit: Size) {
  expect @real.view() == @model.view()
  expect @real.outcome() == @model.outcome()
  expect @real.alternatives(limit) == @model.alternatives().first_items(limit)
}
