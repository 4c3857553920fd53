// Runs catalogs far larger than a shop's, in three shapes, and checks how long each step takes.

import picker { Choice, Combination, Picker, Row }
import random

// A step takes under half a second, and about a minute if it reads the catalog once for each value.
const step_limit = 10s

fn main() {
  run_shape(row_count: 6, value_count: 10, count: 100_000)
  run_shape(row_count: 2, value_count: 50_000, count: 100_000)
  run_shape(row_count: 80, value_count: 2, count: 2_000)
}

fn run_shape(row_count: Size, value_count: Size, count: Size) {
  values = List.filled_by(value_count, at => "value {at}")
  rows = List.filled_by(row_count, at => Row { name: "row {at}", values })
  combinations = random_combinations(rows, count)
  Console.print("{count} combinations, {row_count} rows of {value_count} values")

  var shop = Picker(rows, combinations)
  time("new", () => { _ = Picker(rows, combinations) })
  time("view with no picks", () => { _ = shop.view() })

  // Picking one combination over another makes many of the clicks conflict.
  time("{2 * row_count} picks", () => {
    for wanted in combinations[..2] {
      for at, row in rows { shop.pick(row.name, wanted.values[at]) }
      expect_resolved(shop, wanted.item)
    }
  })

  run_alternatives(shop, count)
  run_locks(shop, rows)
  run_restoring(shop, rows, combinations[count - 1])
  run_copies(shop, rows)
  run_opening(rows, combinations)
  run_stock(shop, combinations, combinations[1].item)
}

fn run_alternatives(shop: Picker, count: Size) {
  expect_no_slower_than_view(shop, time("ten alternatives", () => { _ = shop.alternatives(10) }))
  time("all alternatives", () => { _ = shop.alternatives(count) })
  all = shop.alternatives(count)
  if all.size != count { panic("an alternative was left out") }
  furthest = all[count - 1]
  time("taking one", () => {
    var own = copy shop
    own.take_combination(furthest.values)
    expect_resolved(own, furthest.item)
  })
}

fn run_locks(take shop: Picker, rows: [Row]) {
  for lock_count in [1, rows.size] {
    for row in rows[..lock_count] { shop.lock(row.name) }
    time("view with {lock_count} locked", () => { _ = shop.view() })
  }
}

fn run_restoring(shop: Picker, rows: [Row], wanted: Combination) {
  picks = List.filled_by(rows.size, at => Choice { row: rows[at].name, value: wanted.values[at] })
  locks = rows.map(row => row.name)
  time("restoring", () => { _ = shop.restored(picks, locks) })
  expect_resolved(shop.restored(picks, locks), wanted.item)
}

fn run_copies(shop: Picker, rows: [Row]) {
  for_copies = time("1,000 copies", () => {
    var copies = List.filled_by(1000, _ => copy shop)
    for edit own in copies { own.lock(rows[0].name) }
  })

  expect_no_slower_than_view(shop, for_copies)
}

// Opening has the most to rank when every combination is the same item, and every row is picked.
fn run_opening(rows: [Row], combinations: [Combination]) {
  last = combinations[combinations.size - 1]
  time_opening("its own item", Picker(rows, combinations), last)
  sharing = combinations.map(combination => Combination { ..combination, item: last.item })
  time_opening("a shared item", Picker(rows, sharing), last)
}

fn time_opening(kind: Str, take shop: Picker, wanted: Combination) {
  shop.take_combination(wanted.values)
  for_opening = time("opening {kind}", () => shop.open_item(wanted.item))
  expect_no_slower_than_view(shop, for_opening)
  expect_resolved(shop, wanted.item)
}

// Each run starts from a new copy, so that it has the whole catalog to change.
fn run_stock(shop: Picker, combinations: [Combination], picked_item: Str) {
  items = combinations.map(combination => combination.item)
  var sold_out = copy shop
  time("selling out all by their items", () => {
    sold_out = copy shop
    sold_out.set_available(items, false)
  })

  if sold_out.outcome() != :sold_out(picked_item) { panic("the item didn't sell out") }
  all = combinations.map(combination => combination.values)
  for_restocking = time("restocking all by their values", () => {
    var own = copy sold_out
    own.set_combinations_available(all, true)
    expect_resolved(own, picked_item)
  })

  if for_restocking > 1s { panic("restocking took over a second") }
}

// Prints and returns the best of three runs, so that a pause on a busy machine can't decide a
// comparison. Every run has to be within the step limit.
fn time<E>(step: Str, work: fn() fails E) -> ignorable Duration fails E {
  var best = step_limit
  for _ in 0..3 {
    start = Clock.monotonic()
    work()
    elapsed = Clock.monotonic() - start
    if elapsed > step_limit { panic("{step} took too long: {elapsed}") }
    best = min(best, elapsed)
  }

  Console.print("  {step}: {(best.float_seconds() * 1000.0).to_fixed(1)} ms")
  best
}

fn expect_no_slower_than_view(shop: Picker, elapsed: Duration) {
  for_view = time("  against a view", () => { _ = shop.view() })
  if elapsed > for_view { panic("that step took longer than a view") }
}

fn expect_resolved(shop: Picker, item: Str) {
  if shop.outcome() != :available(item) { panic("{item} wasn't resolved") }
}

fn random_combinations(rows: [Row], count: Size) -> List<Combination> {
  var rng = random.new(1), seen = Set<List<Text>>()
  while seen.size < count {
    seen.add(rows.map(row => row.values[rng.below(row.values.size)]))
  }

  all = seen.keys()
  List.filled_by(count, at => Combination { item: "item {at}", values: all[at] })
}
