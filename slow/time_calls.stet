// Times each call on one random catalog. compare_speed.py builds this against two versions of the
// package, so it uses only public names.

import io
import picker { Choice, Combination, Picker, Row }
import random

const values_in_a_row = 10

fn main() {
  [row_count, count, stock_in_1000] = Env.args().filter_map(arg => Size.of(try arg.to_int())) else {
    panic("give the number of rows, of combinations, and of those in 1,000 that are in stock")
  }

  values = List.filled_by(values_in_a_row, at => "value {at}")
  rows = List.filled_by(row_count, at => Row { name: "row {at}", values })
  combinations = random_combinations(rows, count, stock_in_1000)

  // A small catalog's calls are repeated, so that they're long enough to time.
  timer = Timer { repeats: 100_000.ceil_div(count) }
  timer.time("new", () => { _ = Picker(rows, combinations) })
  var shop = Picker(rows, combinations)
  timer.time("view, no picks", () => { _ = shop.view() })
  shop.open_item(combinations[0].item)
  for lock_count in [0, 1, row_count] {
    for row in rows[..lock_count] { shop.lock(row.name) }
    time_screen(timer, shop, rows[2], "{lock_count} locked")
  }

  last = combinations[count - 1]
  for row in rows { shop.unlock(row.name) }
  time_other_calls(timer, shop, rows, last)
  time_stock(timer, shop, combinations)
  time_shared_item(timer, rows, combinations)
}

fn time_screen(timer: Timer, shop: Picker, clicked: Row, state: Str) {
  timer.time("view, {state}", () => { _ = shop.view() })
  timer.time("ten clicks, {state}", () => {
    for value in clicked.values {
      var own = copy shop
      own.pick(clicked.name, value) catch picker.Blocked(_) {}
    }
  })
}

fn time_other_calls(timer: Timer, shop: Picker, rows: [Row], last: Combination) {
  picks = List.filled_by(rows.size, at => Choice { row: rows[at].name, value: last.values[at] })
  timer.time("rules_out", () => { _ = shop.rules_out(picks[2].row, picks[2].value) })
  timer.time("outcome", () => { _ = shop.outcome() })
  timer.time("ten alternatives", () => { _ = shop.alternatives(10) })
  timer.time("restored", () => { _ = shop.restored(picks, []) })
  timer.time_on_copy("open an item", shop, (edit own) => own.open_item(last.item))
  timer.time_on_copy("take a combination", shop, (edit own) => {
    own.take_combination(last.values) catch :sold_out(_) {}
  })
}

fn time_stock(timer: Timer, shop: Picker, combinations: [Combination]) {
  items = combinations.map(combination => combination.item)
  all = combinations.map(combination => combination.values)
  timer.time_on_copy("sell out by item", shop, (edit own) => own.set_available(items, false))
  timer.time_on_copy("restock by values", shop, (edit own) => {
    own.set_combinations_available(all, true)
  })
}

// Opening has the most to rank when all but one of the combinations are the same item.
fn time_shared_item(timer: Timer, rows: [Row], combinations: [Combination]) {
  others = combinations[1..].map(combination => Combination { ..combination, item: "shared" })
  var shop = Picker(rows, [combinations[0]] + others)
  shop.open_item(combinations[0].item)
  timer.time_on_copy("open a shared item", shop, (edit own) => own.open_item("shared"))
  for row in rows { shop.lock(row.name) }
  timer.time_on_copy("open a blocked item", shop, (edit own) => {
    own.open_item("shared") catch picker.Blocked(_) {}
  })
}

type Timer { repeats: Int }

// Prints the step's name, and then its microseconds each time that it's told to run.
fn Timer.time<E>(self, step: Str, work: fn() fails E) fails E {
  Console.print(step)
  while is_told_to_run() {
    start = Clock.monotonic()
    for _ in 0..@repeats { work() }
    Console.print("{(Clock.monotonic() - start).micros()}")
  }
}

fn Timer.time_on_copy<E>(self, step: Str, shop: Picker, work: fn(edit Picker) fails E) fails E {
  @time(step, () => {
    var own = copy shop
    work(edit own)
  })
}

// Waits for a line of input, which is "run" or "next".
fn is_told_to_run() -> Bool {
  line = io.read_stdin_line(100) catch error { panic("can't read the input: {error}") }
  line is some(order) and order == "run"
}

fn random_combinations(rows: [Row], count: Size, stock_in_1000: Size) -> List<Combination> {
  var rng = random.new(1), seen = Set<List<Text>>()
  while seen.size < count {
    seen.add(rows.map(row => row.values[rng.below(row.values.size)]))
  }

  all = seen.keys()
  List.filled_by(count, at => Combination {
    item: "item {at}",
    values: all[at],
    is_available: rng.below(1000) < stock_in_1000,
  })
}
