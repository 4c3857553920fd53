// Runs random and exhaustive sessions on the package and the slow model together.

import picker { Choice, Combination, Picker, Row }
import random
import ./model { Model }
import ./paired {
  click_both, expect_same_state, open_in_both, restore_in_both, set_lock, take_in_both,
}

// Up to six rows, since it takes five for two repairs to tie with two picks each.
fn random_model(edit rng: random.Rng, item_count: Size = 20) -> Model {
  rows = List.filled_by(rng.below(7), at => Row { name: "row {at}", values: ["a", "b", "c"] })
  var combinations = List<Combination>()
  for _ in 0..rng.below(16) {
    values = rows.map(row => row.values[rng.below(3)])
    if combinations.any(combination => combination.values == values) { continue }
    combinations.push(Combination {
      item: "item {rng.below(item_count)}",
      values,
      is_available: rng.below(4) > 0,
    })
  }

  Model { rows, combinations }
}

fn take_random_step(edit real: Picker, edit model: Model, edit rng: random.Rng) {
  row = rng.choice(model.rows) else return
  match rng.below(10) {
    0 => {
      real.clear(row.name)
      model.picks.retain(pick => pick.row != row.name)
    }
    1 => {
      item = rng.choice(model.combinations)?.item else return
      is_available = rng.below(2) == 0
      real.set_available([item], is_available)
      for edit combination in model.combinations {
        if combination.item == item { combination.is_available = is_available }
      }
    }
    // Confirming what's shown builds up the long lists of picks that have interesting repairs.
    2..=5 => if model.selected(row).value() is some(value) {
      click_both(edit real, edit model, Choice { row: row.name, value })
    }
    else =>
      click_both(edit real, edit model, Choice { row: row.name, value: row.values[rng.below(3)] })
  }
}

test "random sessions agree with the model" { compare_session(each(0..150)) }

// The seed is generated, so `stet test --for` keeps finding new sessions.
test "generated sessions agree with the model" (seed: u32) { compare_session(seed) }

test "random sessions with locks agree with the model" {
  compare_session(each(0..150), has_locks: true)
}

test "generated sessions with locks agree with the model" (seed: u32) {
  compare_session(seed, has_locks: true)
}

fn compare_session(seed: Int, has_locks: Bool = false) {
  var rng = random.new(seed)
  var model = random_model(edit rng)
  var real = Picker(model.rows, model.combinations)
  for step in 0..20 {
    expect real.view() == model.view()
    expect real.outcome() == model.outcome()
    limit = [0, 1, 3, 100][step % 4]
    expect real.alternatives(limit) == model.alternatives().first_items(limit)
    take_random_step(edit real, edit model, edit rng)
    if has_locks and rng.choice(model.rows) is some(row) {
      set_lock(edit real, edit model, row.name, is_locked: rng.below(2) == 0)
      if rng.below(4) == 0 and rng.choice(model.combinations) is some(combination) {
        var values = copy combination.values
        if rng.below(4) == 0 { rng.shuffle(edit values) }
        take_in_both(edit real, edit model, values)
      }
    }
  }

  // The lists of locks and picks are all that it takes to restore a session.
  var restored = Picker(model.rows, model.combinations)
  for row in real.locks() { restored.lock(row) }
  for choice in real.picks() { restored.pick(choice.row, choice.value) }
  expect restored.view() == real.view()
  expect restored.picks() == real.picks()

  real.clear_all()
  expect real.view() == Model { ..model, picks: [] }.view()
}

test "random sessions that open items agree with the model" { compare_opening(each(0..150)) }

test "generated sessions that open items agree with the model" (seed: u32) { compare_opening(seed) }

// There are few items, so that most have several combinations to choose from.
fn compare_opening(seed: Int) {
  var rng = random.new(seed)
  var model = random_model(edit rng, item_count: 3)
  var real = Picker(model.rows, model.combinations)
  for _ in 0..10 {
    item = "item {rng.below(4)}"
    for _ in 0..2 { open_in_both(edit real, edit model, item) }
    expect real.view() == model.view()
    for _ in 0..rng.below(4) { take_random_step(edit real, edit model, edit rng) }
    if rng.choice(model.rows) is some(row) {
      set_lock(edit real, edit model, row.name, is_locked: rng.below(3) == 0)
    }
  }
}

test "random carts are restored as in the model" { compare_restoring(each(0..150)) }

test "generated carts are restored as in the model" (seed: u32) { compare_restoring(seed) }

// The carts are saved before a third of the combinations are discontinued, and some are garbled.
fn compare_restoring(seed: Int) {
  var rng = random.new(seed)
  earlier = random_model(edit rng)
  var model = Model { ..earlier, combinations: earlier.combinations.filter(_ => rng.below(3) > 0) }
  var real = Picker(model.rows, model.combinations)
  for combination in earlier.combinations {
    var picks = List<Choice>(), locks = List<Text>()
    for at, row in model.rows {
      if rng.below(3) > 0 {
        picks.push(Choice { row: row.name, value: combination.values[at] })
      }

      if rng.below(3) == 0 { locks.push(row.name) }
    }

    if rng.below(5) == 0 { picks.push(Choice { row: "row {rng.below(7)}", value: "a" }) }
    if rng.below(5) == 0 { locks.push("row {rng.below(7)}") }
    rng.shuffle(edit picks)
    restore_in_both(edit real, edit model, picks, locks)
    expect real.view() == model.view()
    take_random_step(edit real, edit model, edit rng)
  }
}

test "random changes of stock agree with the model" { compare_stock(each(0..150)) }

test "generated changes of stock agree with the model" (seed: u32) { compare_stock(seed) }

// There are few items, so that most of the named combinations share theirs with ones that aren't.
fn compare_stock(seed: Int) {
  var rng = random.new(seed)
  var model = random_model(edit rng, item_count: 3)
  var real = Picker(model.rows, model.combinations)
  for _ in 0..10 {
    take_random_step(edit real, edit model, edit rng)
    if rng.choice(model.rows) is some(row) {
      set_lock(edit real, edit model, row.name, is_locked: rng.below(3) == 0)
    }

    change_random_stock(edit real, edit model, edit rng)
    expect_same_state(real, model)
    expect real.view() == model.view()
  }
}

fn change_random_stock(edit real: Picker, edit model: Model, edit rng: random.Rng) {
  var named = List<List<Text>>()
  for _ in 0..rng.below(5) {
    if rng.choice(model.combinations) is some(combination) { named.push(combination.values) }
  }

  is_available = rng.below(2) == 0
  real.set_combinations_available(named, is_available)
  for edit combination in model.combinations {
    if named.has(combination.values) { combination.is_available = is_available }
  }
}

test "random copies each agree with a model of their own" { compare_copies(each(0..50)) }

test "generated copies each agree with a model of their own" (seed: u32) { compare_copies(seed) }

// Each step changes one copy, which may be a copy of another, and then looks at them all.
fn compare_copies(seed: Int) {
  var rng = random.new(seed)
  first = random_model(edit rng, item_count: 3)
  var models = List.filled(3, first), reals = List.filled(3, Picker(first.rows, first.combinations))
  for _ in 0..12 {
    at = rng.below(3)
    from = rng.below(3)
    var real = copy reals[from], model = copy models[from]
    match rng.below(4) {
      0 => restore_in_both(edit real, edit model, models[at].picks, models[at].locks)
      1 => change_random_stock(edit real, edit model, edit rng)
      2 => if rng.choice(model.rows) is some(row) {
        set_lock(edit real, edit model, row.name, is_locked: rng.below(2) == 0)
      }
      else => take_random_step(edit real, edit model, edit rng)
    }

    reals[at] = real
    models[at] = model
    for other in 0..3 { expect_same_state(reals[other], models[other]) }
  }
}

type Cell = missing | available | sold_out

test "every catalog of two rows with two values agrees with the model, after any three clicks" {
  rows: List<Row> = [Row { name: "x", values: ["a", "b"] }, Row { name: "y", values: ["a", "b"] }]
  var model = Model { rows, combinations: [] }
  for x in rows[0].values {
    for y in rows[1].values {
      cell = each(Cell.all)
      if cell == :missing { continue }
      model.combinations.push(Combination {
        item: x + y,
        values: [x, y],
        is_available: cell == :available,
      })
    }
  }

  var real = Picker(model.rows, model.combinations)
  for row in rows {
    set_lock(edit real, edit model, row.name, is_locked: each(false, true))
  }

  explore(real, model, 3)
}

fn explore(real: Picker, model: Model, clicks_left: Int) {
  expect real.view() == model.view()
  expect real.alternatives(4) == model.alternatives()
  if clicks_left == 0 { return }
  for clicked in model.rows.flat_map(row => model.choices_in(row)) {
    var next_real = copy real, next_model = copy model
    click_both(edit next_real, edit next_model, clicked)
    explore(next_real, next_model, clicks_left - 1)
  }
}
