import picker { Choice, Combination, Outcome, Picker, Row }
import sim
import tasks
import ./shop { downloads, jeans, shirts }

test "a copy keeps its own locks" {
  original = jeans("lock=Size")
  var other = copy original
  other.unlock("Size")
  expect other.locks().is_empty()
  expect original.locks() == ["Size"]
}

test "a copy keeps its own stock" {
  original = shirts("Color=Green")
  var other = copy original
  other.set_available(["L-Green-Short"], false)
  expect other.outcome() == :sold_out("L-Green-Short")
  expect original.outcome() == :available("L-Green-Short")
}

test "a restored copy starts with the first picker's stock, and then has its own" {
  var first = downloads("")
  first.set_combinations_available([["Linux", "x64", "zip"]], false)
  var own = first.restored([Choice { row: "System", value: "Linux" }], [])
  expect own.outcome() == :available("portable.zip")
  own.set_combinations_available([["Linux", "x64", "zip"]], true)
  expect own.outcome() == :undecided
  first.pick("System", "Linux")
  expect first.outcome() == :available("portable.zip")
}

test "copies that share a catalog can pick and sell out at the same time" {
  original = shirts("Size=M Sleeve=Short")
  outcomes = tasks.map(["Red", "Blue"], color => {
    var own = copy original
    own.set_available(["M-{color}-Short"], false)
    own.pick("Color", "Red")
    own.outcome()
  })

  expect outcomes == [:sold_out("M-Red-Short"), :available("M-Red-Short")]
  expect original.view() == shirts("Size=M Sleeve=Short").view()
}

// Five rows of ten values, with the first `count` of their combinations, each its own item.
fn grid(count: Size) -> Picker {
  digits = List.filled_by(10, digit => "{digit}")
  rows = List.filled_by(5, at => Row { name: "row {at}", values: digits })
  items = List.filled_by(count, at => at.zero_pad(5))
  Picker(rows, items.map(item => Combination { item, values: values_of(item) }))
}

fn values_of(item: Str) -> List<Text> { item.char_list().map(digit => "{digit}") }

fn outcome_for(take shop: Picker, item: Str) -> Outcome {
  shop.open_item(item)
  shop.outcome()
}

test "copies can be restored and change their stock at the same time" {
  first = grid(10)
  items = List.filled_by(4, at => at.zero_pad(5))
  seen = tasks.map(items, item => {
    var own = first.restored([Choice { row: "row 0", value: "0" }], ["row 0"])
    own.set_combinations_available([values_of(item)], false)
    items.filter(other => outcome_for(own, other) == :sold_out(other))
  })

  for at, item in items { expect seen[at] == [item] }
  expect first.view() == grid(10).view()
}

test "1,000 copies of 100,000 combinations, each with a lock, take less than 20 MB" {
  set_time_limit(120s)
  first = grid(100_000)
  var copies = List<Picker>()
  bytes = sim.bytes_allocated(() => {
    for at in 0..1000 {
      copies.push(copy first)
      copies[at].lock("row {at % 5}")
    }
  })

  expect bytes < 20_000_000

  copies[0].set_available(["12345"], false)
  copies[1].set_combinations_available([values_of("54321")], false)
  expect outcome_for(copies[0], "12345") == :sold_out("12345")
  expect outcome_for(copies[0], "54321") == :available("54321")
  expect outcome_for(copies[1], "12345") == :available("12345")
  expect outcome_for(copies[1], "54321") == :sold_out("54321")
  for item in ["12345", "54321"] {
    expect outcome_for(first, item) == :available(item)
    expect outcome_for(copies[2], item) == :available(item)
  }
}

// Returns the bytes that it takes to use a copy, on a catalog whose one row has `count` values.
fn cost_with(count: Size, use: Use) -> Int {
  values = List.filled_by(count, at => "{at}")
  combinations = values.map(value => Combination { item: value, values: [value] })
  first = Picker([Row { name: "Number", values }], combinations)
  var copies = List<Picker>()
  sim.bytes_allocated(() => {
    copies.push(copy first)
    use_copy(edit copies[0], use)
  })
}

type Use = nothing | restoring | empty_change | needless_change | refused_change

fn use_copy(edit own: Picker, use: Use) {
  match use {
    :nothing => {}
    :restoring => own = own.restored([Choice { row: "Number", value: "7" }], ["Number"])
    :empty_change => own.set_available([], false)
    :needless_change => own.set_combinations_available([["7"]], true)
    :refused_change => {
      // An `expect` here would be counted, since the test runner allocates for it.
      own.set_available(["7", "hat"], false) catch :item("hat") { return }
      panic("the unknown item was accepted")
    }
  }
}

test "a copy costs no more on a larger catalog, if it's restored or its stock stays the same" {
  use = each(Use.all)
  expect cost_with(5000, use) == cost_with(500, use)
}
