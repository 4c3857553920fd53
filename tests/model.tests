// Compares the package with a slow model that shares none of its rules. Where the package ranks
// combinations, the model tries every set of picks that could be given up.

import picker {
  Alternative, Blocked, Change, Choice, Combination, ConflictingPicks, Label, Option, Outcome,
  Picker, Row, RowView, Selected, View,
}
import random

data Model {
  rows: List<Row>,
  combinations: List<Combination>,
  picks: List<Choice> = [],
  locks: List<Text> = [],
}

fn Model.having(self, choices: [Choice]) -> List<Combination> {
  @combinations.filter(combination => choices.all(choice => {
    @rows.map(row => row.name).find(choice.row) is some(at)
      and combination.values[at] == choice.value
  }))
}

fn Model.can_get(self, choices: [Choice]) -> Bool {
  @having(choices).any(combination => combination.is_available)
}

fn Model.exists(self, choices: [Choice]) -> Bool { not @having(choices).is_empty() }

fn Model.locked_beside(self, clicked: Choice) -> List<Choice> {
  @picks.filter(pick => pick.row != clicked.row and @locks.has(pick.row))
}

fn Model.by_row(self, choices: [Choice]) -> List<Choice> {
  @rows.flat_map(row => choices.filter(choice => choice.row == row.name))
}

fn Model.label(self, clicked: Choice) -> Label {
  wanted = @picks.filter(pick => pick.row != clicked.row) + [clicked]
  if @can_get(wanted) { return :compatible }
  if @exists(wanted) { return :sold_out }
  needed = @locked_beside(clicked) + [clicked]
  if @can_get(needed) { :conflict } else if @exists(needed) { :sold_out } else { :blocked }
}

// Returns every set of picks that could be kept, from the best to the worst.
fn ways_to_keep(picks: [Choice]) -> List<List<Choice>> {
  // Bit n says that the nth oldest pick is given up, so counting upward gives up older ones first.
  ways = List.filled_by(1 << picks.size, given_up => {
    var kept = List<Choice>()
    for age, pick in picks {
      if ((given_up >> age) & 1) == 0 { kept.push(pick) }
    }

    kept
  })

  ways.sorted_by(kept => -kept.size)
}

fn Model.most_kept(self, picks: [Choice], needed: [Choice]) -> List<Choice> {
  ways_to_keep(picks).first_where(kept => {
    if @can_get(needed) { @can_get(kept + needed) } else { @exists(kept + needed) }
  }) else panic("what's needed doesn't exist")
}

fn Model.after(self, clicked: Choice) -> Model {
  others = @picks.filter(pick => pick.row != clicked.row)
  if @exists(others + [clicked]) { return Model { ..self, picks: others + [clicked] } }
  if @label(clicked) == :blocked { return self }
  locked = @locked_beside(clicked)
  kept = locked + @most_kept(others.filter(pick => not locked.has(pick)), locked + [clicked])
  Model { ..self, picks: others.filter(pick => kept.has(pick)) + [clicked] }
}

fn Model.blocked_by(self, clicked: Choice) -> List<Choice> {
  if @label(clicked) != :blocked { return [] }
  locked = @locked_beside(clicked)
  kept = @most_kept(locked, [clicked])
  @by_row(locked.filter(pick => not kept.has(pick)))
}

fn Model.selected(self, row: Row) -> Selected {
  if @picks.first_where(pick => pick.row == row.name) is some(pick) { return :picked(pick.value) }
  possible = row.values.filter(value => {
    wanted = @picks + [Choice { row: row.name, value }]
    if @can_get(@picks) { @can_get(wanted) } else { @exists(wanted) }
  })

  if possible is [only] { :automatic(only) } else { :empty }
}

fn Model.outcome(self) -> Outcome {
  shown = @rows.filter_map(row => Choice { row: row.name, value: try @selected(row).value() })
  if shown.size < @rows.size {
    return if @can_get(@picks) { :undecided } else { :sold_out(none) }
  }

  [found] = @having(shown) else return :sold_out(none)
  if found.is_available { :available(found.item) } else { :sold_out(found.item) }
}

fn Model.option(self, clicked: Choice) -> Option {
  next = @after(clicked)
  changes = @rows
    .map(row => Change { row: row.name, before: @selected(row), after: next.selected(row) })
    .filter(change => change.row != clicked.row and change.before != change.after)
  Option {
    value: clicked.value,
    label: @label(clicked),
    changes,
    outcome: next.outcome(),
    blocked_by: @blocked_by(clicked),
  }
}

fn Model.choices_in(self, row: Row) -> List<Choice> {
  row.values.map(value => Choice { row: row.name, value }).filter(choice => @exists([choice]))
}

fn Model.view(self) -> View {
  rows = @rows.map(row => RowView {
    name: row.name,
    selected: @selected(row),
    options: @choices_in(row).map(choice => @option(choice)),
    is_locked: @locks.has(row.name),
  })

  View { rows, outcome: @outcome() }
}

fn Model.rules_out(self, clicked: Choice) -> List<Choice> {
  next = @after(clicked)
  @rows
    .flat_map(row => @choices_in(row))
    .filter(choice => @label(choice) == :compatible and next.label(choice) != :compatible)
}

fn Model.gives_up(self, clicked: Choice) -> List<Choice> {
  next = @after(clicked)
  @by_row(@picks.filter(pick => pick.row != clicked.row and not next.picks.has(pick)))
}

fn Model.alternatives(self) -> List<Alternative> {
  var found = List<Alternative>()
  for kept in ways_to_keep(@picks) {
    gives_up = @by_row(@picks.filter(pick => not kept.has(pick)))
    if gives_up.any(pick => @locks.has(pick.row)) { continue }
    for combination in @having(kept) {
      if combination.is_available and not found.any(other => other.values == combination.values) {
        found.push(Alternative { item: combination.item, values: combination.values, gives_up })
      }
    }
  }

  found
}

// Takes a click in both, and compares what they said beforehand and where they end up.
fn click_both(edit real: Picker, edit model: Model, clicked: Choice) {
  if not model.exists([clicked]) {
    expect real.pick(clicked.row, clicked.value) fails :value(clicked)
    return
  }

  expect real.rules_out(clicked.row, clicked.value) == model.rules_out(clicked)
  option = real.view().row(clicked.row)?.option(clicked.value) else panic("it wasn't offered")
  expect option.gives_up() == model.gives_up(clicked)
  if model.label(clicked) == :blocked {
    blocked_by = model.blocked_by(clicked)
    expect real.pick(clicked.row, clicked.value) fails Blocked { blocked_by }
    var unlocked = copy real
    for choice in blocked_by { unlocked.unlock(choice.row) }
    expect unlocked.pick(clicked.row, clicked.value) succeeds
  } else {
    real.pick(clicked.row, clicked.value)
  }

  model = model.after(clicked)
  expect real.picks() == model.picks
}

fn take_in_both(edit real: Picker, edit model: Model, values: [Text]) {
  wanted = List.filled_by(values.size, at => Choice { row: model.rows[at].name, value: values[at] })
  lacked =
    model.by_row(model.picks.filter(pick => model.locks.has(pick.row) and not wanted.has(pick)))
  [target] = model.having(wanted) else {
    expect real.take_combination(values) fails :unknown
    return
  }

  if not target.is_available {
    expect real.take_combination(values) fails :sold_out(target.item)
  } else if not lacked.is_empty() {
    expect real.take_combination(values) fails :blocked(lacked)
  } else {
    real.take_combination(values)
    expect real.outcome() == :available(target.item)
    model.picks.retain(pick => wanted.has(pick))
    for choice in wanted { model.picks.push_unique(choice) }
  }

  expect real.picks() == model.picks
}

fn open_in_both(edit real: Picker, edit model: Model, item: Str) {
  own = Model { ..model, combinations: model.combinations.filter(other => other.item == item) }
  locked = model.picks.filter(pick => model.locks.has(pick.row))
  if own.combinations.is_empty() {
    expect real.open_item(item) fails :item(item)
  } else if not own.exists(locked) {
    kept = own.most_kept(locked, [])
    blocked_by = model.by_row(locked.filter(pick => not kept.has(pick)))
    expect real.open_item(item) fails Blocked { blocked_by }
  } else {
    kept = locked + own.most_kept(model.picks.filter(pick => not locked.has(pick)), locked)
    found = own.having(kept)
    target = found.first_where(other => other.is_available) else found[0]
    real.open_item(item)
    expect real.outcome() == if target.is_available { :available(item) } else { :sold_out(item) }
    model.picks.retain(pick => kept.has(pick))
    for at, row in model.rows {
      model.picks.push_unique(Choice { row: row.name, value: target.values[at] })
    }
  }

  expect real.picks() == model.picks
}

fn restore_in_both(edit real: Picker, edit model: Model, picks: [Choice], locks: [Text]) {
  names = model.rows.map(row => row.name)
  if picks.first_where(pick => not model.exists([pick])) is some(pick) {
    if names.has(pick.row) {
      expect real.restored(picks, locks) fails :value(pick)
    } else {
      expect real.restored(picks, locks) fails :row(pick.row)
    }
  } else if locks.first_where(name => not names.has(name)) is some(name) {
    expect real.restored(picks, locks) fails :row(name)
  } else if names.any(name => picks.count(pick => pick.row == name) > 1)
      or (not picks.is_empty() and not model.exists(picks)) {
    expect real.restored(picks, locks) fails ConflictingPicks {}
  } else {
    real = real.restored(picks, locks)
    model = Model { ..model, picks, locks }
  }

  expect_same_state(real, model)
}

fn set_lock(edit real: Picker, edit model: Model, row: Str, is_locked: Bool) {
  if is_locked {
    real.lock(row)
    model.locks.push(row)
  } else {
    real.unlock(row)
    model.locks.retain(name => name != row)
  }
}

// Up to six rows, since it takes five for two repairs to tie with two picks each.
fn random_model(edit rng: random.Rng, item_count: Size = 20) -> Model {
  rows = List.filled_by(rng.below(7), at => Row { name: "row {at}", values: ["a", "b", "c"] })
  var combinations = List<Combination>()
  for _ in 0..rng.below(16) {
    values = rows.map(row => row.values[rng.below(3)])
    if combinations.any(combination => combination.values == values) { continue }
    combinations.push(Combination {
      item: "item {rng.below(item_count)}",
      values,
      is_available: rng.below(4) > 0,
    })
  }

  Model { rows, combinations }
}

fn take_random_step(edit real: Picker, edit model: Model, edit rng: random.Rng) {
  row = rng.choice(model.rows) else return
  match rng.below(10) {
    0 => {
      real.clear(row.name)
      model.picks.retain(pick => pick.row != row.name)
    }
    1 => {
      item = rng.choice(model.combinations)?.item else return
      is_available = rng.below(2) == 0
      real.set_available([item], is_available)
      for edit combination in model.combinations {
        if combination.item == item { combination.is_available = is_available }
      }
    }
    // Confirming what's shown builds up the long lists of picks that have interesting repairs.
    2..=5 => if model.selected(row).value() is some(value) {
      click_both(edit real, edit model, Choice { row: row.name, value })
    }
    else =>
      click_both(edit real, edit model, Choice { row: row.name, value: row.values[rng.below(3)] })
  }
}

test "random sessions agree with the model" { compare_session(each(0..150)) }

// The seed is generated, so `stet test --for` keeps finding new sessions.
test "generated sessions agree with the model" (seed: u32) { compare_session(seed) }

test "random sessions with locks agree with the model" {
  compare_session(each(0..150), has_locks: true)
}

test "generated sessions with locks agree with the model" (seed: u32) {
  compare_session(seed, has_locks: true)
}

fn compare_session(seed: Int, has_locks: Bool = false) {
  var rng = random.new(seed)
  var model = random_model(edit rng)
  var real = Picker(model.rows, model.combinations)
  for step in 0..20 {
    expect real.view() == model.view()
    expect real.outcome() == model.outcome()
    limit = [0, 1, 3, 100][step % 4]
    expect real.alternatives(limit) == model.alternatives().first_items(limit)
    take_random_step(edit real, edit model, edit rng)
    if has_locks and rng.choice(model.rows) is some(row) {
      set_lock(edit real, edit model, row.name, is_locked: rng.below(2) == 0)
      if rng.below(4) == 0 and rng.choice(model.combinations) is some(combination) {
        var values = copy combination.values
        if rng.below(4) == 0 { rng.shuffle(edit values) }
        take_in_both(edit real, edit model, values)
      }
    }
  }

  // The lists of locks and picks are all that it takes to restore a session.
  var restored = Picker(model.rows, model.combinations)
  for row in real.locks() { restored.lock(row) }
  for choice in real.picks() { restored.pick(choice.row, choice.value) }
  expect restored.view() == real.view()
  expect restored.picks() == real.picks()

  real.clear_all()
  expect real.view() == Model { ..model, picks: [] }.view()
}

test "random sessions that open items agree with the model" { compare_opening(each(0..150)) }

test "generated sessions that open items agree with the model" (seed: u32) { compare_opening(seed) }

// There are few items, so that most have several combinations to choose from.
fn compare_opening(seed: Int) {
  var rng = random.new(seed)
  var model = random_model(edit rng, item_count: 3)
  var real = Picker(model.rows, model.combinations)
  for _ in 0..10 {
    item = "item {rng.below(4)}"
    for _ in 0..2 { open_in_both(edit real, edit model, item) }
    expect real.view() == model.view()
    for _ in 0..rng.below(4) { take_random_step(edit real, edit model, edit rng) }
    if rng.choice(model.rows) is some(row) {
      set_lock(edit real, edit model, row.name, is_locked: rng.below(3) == 0)
    }
  }
}

test "random carts are restored as in the model" { compare_restoring(each(0..150)) }

test "generated carts are restored as in the model" (seed: u32) { compare_restoring(seed) }

// The carts are saved before a third of the combinations are discontinued, and some are garbled.
fn compare_restoring(seed: Int) {
  var rng = random.new(seed)
  earlier = random_model(edit rng)
  var model = Model { ..earlier, combinations: earlier.combinations.filter(_ => rng.below(3) > 0) }
  var real = Picker(model.rows, model.combinations)
  for combination in earlier.combinations {
    var picks = List<Choice>(), locks = List<Text>()
    for at, row in model.rows {
      if rng.below(3) > 0 {
        picks.push(Choice { row: row.name, value: combination.values[at] })
      }

      if rng.below(3) == 0 { locks.push(row.name) }
    }

    if rng.below(5) == 0 { picks.push(Choice { row: "row {rng.below(7)}", value: "a" }) }
    if rng.below(5) == 0 { locks.push("row {rng.below(7)}") }
    rng.shuffle(edit picks)
    restore_in_both(edit real, edit model, picks, locks)
    expect real.view() == model.view()
    take_random_step(edit real, edit model, edit rng)
  }
}

test "random changes of stock agree with the model" { compare_stock(each(0..150)) }

test "generated changes of stock agree with the model" (seed: u32) { compare_stock(seed) }

// There are few items, so that most of the named combinations share theirs with ones that aren't.
fn compare_stock(seed: Int) {
  var rng = random.new(seed)
  var model = random_model(edit rng, item_count: 3)
  var real = Picker(model.rows, model.combinations)
  for _ in 0..10 {
    take_random_step(edit real, edit model, edit rng)
    if rng.choice(model.rows) is some(row) {
      set_lock(edit real, edit model, row.name, is_locked: rng.below(3) == 0)
    }

    change_random_stock(edit real, edit model, edit rng)
    expect_same_state(real, model)
    expect real.view() == model.view()
  }
}

fn change_random_stock(edit real: Picker, edit model: Model, edit rng: random.Rng) {
  var named = List<List<Text>>()
  for _ in 0..rng.below(5) {
    if rng.choice(model.combinations) is some(combination) { named.push(combination.values) }
  }

  is_available = rng.below(2) == 0
  real.set_combinations_available(named, is_available)
  for edit combination in model.combinations {
    if named.has(combination.values) { combination.is_available = is_available }
  }
}

fn expect_same_state(real: Picker, model: Model) {
  expect real.picks() == model.picks
  expect real.locks() == model.rows.map(row => row.name).filter(name => model.locks.has(name))

  // With no picks or locks, the alternatives are all that's on sale.
  expect real.restored([], []).alternatives(100).map(found => found.values)
    == model.combinations.filter(other => other.is_available).map(other => other.values)
}

test "random copies each agree with a model of their own" { compare_copies(each(0..50)) }

test "generated copies each agree with a model of their own" (seed: u32) { compare_copies(seed) }

// Each step changes one copy, which may be a copy of another, and then looks at them all.
fn compare_copies(seed: Int) {
  var rng = random.new(seed)
  first = random_model(edit rng, item_count: 3)
  var models = List.filled(3, first), reals = List.filled(3, Picker(first.rows, first.combinations))
  for _ in 0..12 {
    at = rng.below(3)
    from = rng.below(3)
    var real = copy reals[from], model = copy models[from]
    match rng.below(4) {
      0 => restore_in_both(edit real, edit model, models[at].picks, models[at].locks)
      1 => change_random_stock(edit real, edit model, edit rng)
      2 => if rng.choice(model.rows) is some(row) {
        set_lock(edit real, edit model, row.name, is_locked: rng.below(2) == 0)
      }
      else => take_random_step(edit real, edit model, edit rng)
    }

    reals[at] = real
    models[at] = model
    for other in 0..3 { expect_same_state(reals[other], models[other]) }
  }
}

type Cell = missing | available | sold_out

test "every catalog of two rows with two values agrees with the model, after any three clicks" {
  rows: List<Row> = [Row { name: "x", values: ["a", "b"] }, Row { name: "y", values: ["a", "b"] }]
  var model = Model { rows, combinations: [] }
  for x in rows[0].values {
    for y in rows[1].values {
      cell = each(Cell.all)
      if cell == :missing { continue }
      model.combinations.push(Combination {
        item: x + y,
        values: [x, y],
        is_available: cell == :available,
      })
    }
  }

  var real = Picker(model.rows, model.combinations)
  for row in rows {
    set_lock(edit real, edit model, row.name, is_locked: each(false, true))
  }

  explore(real, model, 3)
}

fn explore(real: Picker, model: Model, clicks_left: Int) {
  expect real.view() == model.view()
  expect real.alternatives(4) == model.alternatives()
  if clicks_left == 0 { return }
  for clicked in model.rows.flat_map(row => model.choices_in(row)) {
    var next_real = copy real, next_model = copy model
    click_both(edit next_real, edit next_model, clicked)
    explore(next_real, next_model, clicks_left - 1)
  }
}
