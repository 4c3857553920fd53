// Times views and clicks on one random catalog. compare_speed.py builds this against two versions
// of the package, so it uses only public names.

import io
import picker { Combination, Picker, Row }
import random

const values_in_a_row = 10

fn main() {
  [row_count, count, stock_in_1000] = Env.args().filter_map(arg => Size.of(try arg.to_int())) else {
    panic("give the number of rows, of combinations, and of those in 1,000 that are in stock")
  }

  values = List.filled_by(values_in_a_row, at => "value {at}")
  rows = List.filled_by(row_count, at => Row { name: "row {at}", values })
  combinations = random_combinations(rows, count, stock_in_1000)

  // A small catalog's calls are repeated, so that they're long enough to time.
  timer = Timer { repeats: 100_000.ceil_div(count) }
  var shop = Picker(rows, combinations)
  timer.time("view, no picks", () => { _ = shop.view() })
  shop.open_item(combinations[0].item)
  for lock_count in [0, row_count] {
    for row in rows[..lock_count] { shop.lock(row.name) }
    time_screen(timer, shop, rows[2], "{lock_count} locked")
  }
}

fn time_screen(timer: Timer, shop: Picker, clicked: Row, state: Str) {
  timer.time("view, {state}", () => { _ = shop.view() })
  timer.time("ten clicks, {state}", () => {
    for value in clicked.values {
      var own = copy shop
      own.pick(clicked.name, value) catch picker.Blocked(_) {}
    }
  })
}

type Timer { repeats: Int }

// Prints the step's name, and then its microseconds each time that it's told to run.
fn Timer.time<E>(self, step: Str, work: fn() fails E) fails E {
  Console.print(step)
  while is_told_to_run() {
    start = Clock.monotonic()
    for _ in 0..@repeats { work() }
    Console.print("{(Clock.monotonic() - start).micros()}")
  }
}

// Waits for a line of input, which is "run" or "next".
fn is_told_to_run() -> Bool {
  line = io.read_stdin_line(100) catch error { panic("can't read the input: {error}") }
  line is some(order) and order == "run"
}

fn random_combinations(rows: [Row], count: Size, stock_in_1000: Size) -> List<Combination> {
  var rng = random.new(1), seen = Set<List<Text>>()
  while seen.size < count {
    seen.add(rows.map(row => row.values[rng.below(row.values.size)]))
  }

  all = seen.keys()
  List.filled_by(count, at => Combination {
    item: "item {at}",
    values: all[at],
    is_available: rng.below(1000) < stock_in_1000,
  })
}
