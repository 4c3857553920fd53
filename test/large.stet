// Runs catalogs far larger than a shop's, in three shapes, and checks how long each step takes.

import picker { Choice, Combination, Picker, Row }
import random

// A step takes under half a second, and about a minute if it reads the catalog once for each value.
const step_limit = 10s

fn main() {
  run_shape(row_count: 6, value_count: 10, count: 100_000)
  run_shape(row_count: 2, value_count: 50_000, count: 100_000)
  run_shape(row_count: 80, value_count: 2, count: 2_000)
}

fn run_shape(row_count: Size, value_count: Size, count: Size) {
  values = List.filled_by(value_count, at => "value {at}")
  rows = List.filled_by(row_count, at => Row { name: "row {at}", values })
  combinations = random_combinations(rows, count)
  Console.print("{count} combinations, {row_count} rows of {value_count} values")

  var start = Clock.monotonic()
  var shop = Picker(rows, combinations)
  report("new", edit start)
  _ = shop.view()
  report("first view", edit start)

  // Picking one combination over another makes many of the clicks conflict.
  for wanted in combinations[..2] {
    for at, row in rows { shop.pick(row.name, wanted.values[at]) }
    if shop.outcome() != :available(wanted.item) { panic("{wanted.item} wasn't resolved") }
  }

  report("{2 * row_count} picks", edit start)
  _ = shop.view()
  report("last view", edit start)
  run_alternatives(shop, count, edit start)
  run_locks(shop, rows, edit start)
  run_restoring(shop, rows, combinations[count - 1], edit start)
  run_copies(shop, rows)
  run_opening(rows, combinations)
  start = Clock.monotonic()
  shop.set_available(combinations.map(combination => combination.item), false)
  report("selling out", edit start)
  if shop.outcome() != :sold_out(combinations[1].item) { panic("the item didn't sell out") }
  run_restocking(shop, combinations)
}

fn run_alternatives(take shop: Picker, count: Size, edit start: MonotonicTime) {
  for_ten = best_time(() => { _ = shop.alternatives(10) })
  for_view = best_time(() => { _ = shop.view() })
  Console.print("  ten alternatives: {for_ten.ms()} ms")
  if for_ten > for_view { panic("ten alternatives took longer than a view") }

  start = Clock.monotonic()
  all = shop.alternatives(count)
  report("all alternatives", edit start)
  if all.size != count { panic("an alternative was left out") }
  furthest = all[count - 1]
  shop.take_combination(furthest.values)
  report("taking one", edit start)
  if shop.outcome() != :available(furthest.item) { panic("{furthest.item} wasn't taken") }
}

fn run_locks(take shop: Picker, rows: [Row], edit start: MonotonicTime) {
  for lock_count in [1, rows.size] {
    for row in rows[..lock_count] { shop.lock(row.name) }
    _ = shop.view()
    report("view with {lock_count} locked", edit start)
  }
}

fn run_restoring(shop: Picker, rows: [Row], wanted: Combination, edit start: MonotonicTime) {
  picks = List.filled_by(rows.size, at => Choice { row: rows[at].name, value: wanted.values[at] })
  cart = shop.restored(picks, rows.map(row => row.name))
  report("restoring", edit start)
  if cart.outcome() != :available(wanted.item) { panic("{wanted.item} wasn't restored") }
}

fn run_copies(shop: Picker, rows: [Row]) {
  for_copies = best_time(() => {
    var copies = List.filled_by(1000, _ => copy shop)
    for edit own in copies {
      own.lock(rows[0].name) catch _ { panic("the row wasn't locked") }
    }
  })

  for_view = best_time(() => { _ = shop.view() })
  Console.print("  1,000 copies: {for_copies.micros()} us")
  if for_copies > for_view { panic("1,000 copies took longer than a view") }
}

fn run_restocking(shop: Picker, combinations: [Combination]) {
  all = combinations.map(combination => combination.values)
  for_all = best_time(() => {
    var own = copy shop
    own.set_combinations_available(all, true) catch _ { panic("a combination was unknown") }
    if own.outcome() is not :available(_) { panic("the item wasn't restocked") }
  })

  Console.print("  restocking all by their values: {for_all.ms()} ms")
  if for_all > 1s { panic("restocking took over a second") }
}

// Opening has the most to rank when every combination is the same item, and every row is picked.
fn run_opening(rows: [Row], combinations: [Combination]) {
  last = combinations[combinations.size - 1]
  time_opening("its own item", Picker(rows, combinations), last)
  sharing = combinations.map(combination => Combination { ..combination, item: last.item })
  time_opening("a shared item", Picker(rows, sharing), last)
}

fn time_opening(kind: Str, take shop: Picker, wanted: Combination) {
  shop.take_combination(wanted.values)
  for_opening = best_time(() => {
    shop.open_item(wanted.item) catch _ { panic("{wanted.item} didn't open") }
  })

  for_view = best_time(() => { _ = shop.view() })
  Console.print("  opening {kind}: {for_opening.ms()} ms, and a view: {for_view.ms()} ms")
  if for_opening > for_view { panic("opening took longer than a view") }
  if shop.outcome() != :available(wanted.item) { panic("{wanted.item} wasn't resolved") }
}

// Takes the best of three runs, so that a pause on a busy machine can't decide a comparison.
fn best_time(work: fn()) -> Duration {
  times = List.filled_by(3, _ => {
    start = Clock.monotonic()
    work()
    Clock.monotonic() - start
  })

  times.sorted()[0]
}

fn random_combinations(rows: [Row], count: Size) -> List<Combination> {
  var rng = random.new(1), seen = Set<List<Text>>()
  while seen.size < count {
    seen.add(rows.map(row => row.values[rng.below(row.values.size)]))
  }

  all = seen.keys()
  List.filled_by(count, at => Combination { item: "item {at}", values: all[at] })
}

fn report(step: Str, edit start: MonotonicTime) {
  elapsed = Clock.monotonic() - start
  Console.print("  {step}: {elapsed.ms()} ms")
  if elapsed > step_limit { panic("that step took too long") }
  start = Clock.monotonic()
}
