// Runs whole sessions on the package and the slow model together. To cover a new call, add it to
// Pair, and then add a step that makes it to a plan.

import picker { Choice, Combination, Picker, Row }
import random { Rng }
import ./model { Model }
import ./paired { Pair }

type Step = browse | lock | take_combination | open_item | restore | restock

// A session repeats its round of steps. With few items, most have several combinations.
data Plan { round: List<Step>, round_count: Size, item_count: Size }

const browsing = Plan { round: [:browse], round_count: 30, item_count: 20 }
const locking = Plan { round: [:browse, :lock, :take_combination], round_count: 20, item_count: 20 }

const opening = Plan {
  round: [:browse, :browse, :lock, :open_item],
  round_count: 12,
  item_count: 3,
}

const restoring = Plan { round: [:browse, :restore], round_count: 10, item_count: 20 }
const restocking = Plan { round: [:browse, :lock, :restock], round_count: 10, item_count: 3 }

test "random sessions agree with the model" { run_session(browsing, each(0..150)) }
test "random sessions with locks agree with the model" { run_session(locking, each(0..150)) }
test "random sessions that open items agree with the model" { run_session(opening, each(0..150)) }
test "random carts are restored as in the model" { run_session(restoring, each(0..150)) }
test "random changes of stock agree with the model" { run_session(restocking, each(0..150)) }
test "random copies each agree with a model of their own" { run_copies(each(0..50)) }

// These seeds are generated, so `stet test --for` keeps finding new sessions.
test "generated sessions agree with the model" (seed: u32) { run_session(browsing, seed) }
test "generated sessions with locks agree with the model" (seed: u32) { run_session(locking, seed) }

test "generated sessions that open items agree with the model" (seed: u32) {
  run_session(opening, seed)
}

test "generated carts are restored as in the model" (seed: u32) { run_session(restoring, seed) }
test "generated changes of stock agree with the model" (seed: u32) { run_session(restocking, seed) }
test "generated copies each agree with a model of their own" (seed: u32) { run_copies(seed) }

fn run_session(plan: Plan, seed: Int) {
  var rng = random.new(seed)
  var pair = Pair(random_model(edit rng, plan.item_count))
  pair.expect_same_screen(100)
  for round in 0..plan.round_count {
    for step in plan.round { take_step(edit pair, edit rng, step) }
    pair.expect_same_state()
    pair.expect_same_screen([0, 1, 3, 100][round % 4])
  }

  expect_same_when_picked_one_by_one(pair)
  pair.clear_all()
  pair.expect_same_screen(100)
}

// README.md warns against picking one by one, but on the same catalog it has to work.
fn expect_same_when_picked_one_by_one(pair: Pair) {
  var fresh = Picker(pair.model.rows, pair.model.combinations)
  for row in pair.real.locks() { fresh.lock(row) }
  for choice in pair.real.picks() { fresh.pick(choice.row, choice.value) }
  expect fresh.view() == pair.real.view()
  expect fresh.picks() == pair.real.picks()
}

// Each step changes one copy, which may be a copy of another, and then looks at them all.
fn run_copies(seed: Int) {
  var rng = random.new(seed)
  var pairs = List.filled(3, Pair(random_model(edit rng, item_count: 3)))
  for _ in 0..12 {
    at = rng.below(3)
    var own = copy pairs[rng.below(3)]
    match rng.below(4) {
      0 => own.restore(pairs[at].model.picks, pairs[at].model.locks)
      1 => take_step(edit own, edit rng, :restock)
      2 => take_step(edit own, edit rng, :lock)
      else => take_step(edit own, edit rng, :browse)
    }

    pairs[at] = own
    for pair in pairs { pair.expect_same_state() }
  }
}

// Up to six rows, since it takes five for two repairs to tie with two picks each.
fn random_model(edit rng: Rng, item_count: Size) -> Model {
  rows = List.filled_by(rng.below(7), at => Row { name: "row {at}", values: ["a", "b", "c"] })
  var combinations = List<Combination>()
  for _ in 0..rng.below(16) {
    values = random_values(edit rng, rows)
    if combinations.any(combination => combination.values == values) { continue }
    combinations.push(Combination {
      item: "item {rng.below(item_count)}",
      values,
      is_available: rng.below(4) > 0,
    })
  }

  Model { rows, combinations }
}

fn random_values(edit rng: Rng, rows: [Row]) -> List<Text> {
  rows.map(row => row.values[rng.below(3)])
}

fn take_step(edit pair: Pair, edit rng: Rng, step: Step) {
  match step {
    :browse => browse(edit pair, edit rng)
    :lock => if rng.choice(pair.model.rows) is some(row) {
      pair.set_lock(row.name, is_locked: rng.below(2) == 0)
    }
    // Taking picks every row, so it's kept rare to leave room for shorter lists of picks.
    :take_combination => if rng.below(4) == 0 { take_some_combination(edit pair, edit rng) }
    :open_item => {
      item = "item {rng.below(4)}"
      for _ in 0..2 { pair.open_item(item) }
    }
    :restore => restore_some_cart(edit pair, edit rng)
    :restock => restock_some_combinations(edit pair, edit rng)
  }
}

// This is mostly a click, but sometimes a row is cleared or an item's stock changes.
fn browse(edit pair: Pair, edit rng: Rng) {
  row = rng.choice(pair.model.rows) else return
  match rng.below(10) {
    0 => pair.clear(row.name)
    1 => if rng.choice(pair.model.combinations) is some(combination) {
      pair.set_available([combination.item], is_available: rng.below(2) == 0)
    }
    // Confirming what's shown builds up the long lists of picks that have interesting repairs.
    2..=5 => if pair.model.selected(row).value() is some(value) {
      pair.pick(Choice { row: row.name, value })
    }
    else => pair.pick(Choice { row: row.name, value: row.values[rng.below(3)] })
  }
}

fn take_some_combination(edit pair: Pair, edit rng: Rng) {
  var values = rng.choice(pair.model.combinations)?.values else return
  if rng.below(4) == 0 { rng.shuffle(edit values) }
  pair.take_combination(values)
}

// A third of the carts hold random values, as if their combination had been discontinued, and some
// carts are garbled.
fn restore_some_cart(edit pair: Pair, edit rng: Rng) {
  values = if rng.below(3) > 0 and rng.choice(pair.model.combinations) is some(combination) {
    copy combination.values
  } else {
    random_values(edit rng, pair.model.rows)
  }

  var picks = pair.model.choices_of(values).filter(_ => rng.below(3) > 0)
  var locks = pair.model.rows.map(row => row.name).filter(_ => rng.below(3) == 0)
  if rng.below(5) == 0 { picks.push(Choice { row: "row {rng.below(7)}", value: "a" }) }
  if rng.below(5) == 0 { locks.push("row {rng.below(7)}") }
  rng.shuffle(edit picks)
  pair.restore(picks, locks)
}

fn restock_some_combinations(edit pair: Pair, edit rng: Rng) {
  var named = List<List<Text>>()
  for _ in 0..rng.below(5) {
    if rng.choice(pair.model.combinations) is some(combination) { named.push(combination.values) }
  }

  pair.set_combinations_available(named, is_available: rng.below(2) == 0)
}

type Cell = missing | available | sold_out

test "every catalog of two rows with two values agrees with the model, after any three clicks" {
  rows: List<Row> = [Row { name: "x", values: ["a", "b"] }, Row { name: "y", values: ["a", "b"] }]
  var model = Model { rows, combinations: [] }
  for x in rows[0].values {
    for y in rows[1].values {
      cell = each(Cell.all)
      if cell == :missing { continue }
      model.combinations.push(Combination {
        item: x + y,
        values: [x, y],
        is_available: cell == :available,
      })
    }
  }

  var pair = Pair(model)
  for row in rows { pair.set_lock(row.name, is_locked: each(false, true)) }
  explore(pair, 3)
}

fn explore(pair: Pair, clicks_left: Int) {
  pair.expect_same_screen(4)
  if clicks_left == 0 { return }
  for clicked in pair.model.rows.flat_map(row => pair.model.choices_in(row)) {
    var next = copy pair
    next.pick(clicked)
    explore(next, clicks_left - 1)
  }
}
