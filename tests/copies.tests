import picker { Combination, Picker, Row }
import sim

// Five rows of ten values, with the first `count` of their combinations, each its own item.
fn grid(count: Size) -> Picker {
  digits = List.filled_by(10, digit => "{digit}")
  rows = List.filled_by(5, at => Row { name: "row {at}", values: digits })
  Picker(rows, List.filled_by(count, at => {
    item = at.zero_pad(5)
    Combination { item, values: item.char_list().map(digit => "{digit}") }
  }))
}

test "1,000 copies of 100,000 combinations, each with a lock, take less than 20 MB" {
  set_time_limit(120s)
  first = grid(100_000)
  var copies = List<Picker>()
  bytes = sim.bytes_allocated(() => {
    for at in 0..1000 {
      copies.push(copy first)
      copies[at].lock("row {at % 5}")
    }
  })

  expect bytes < 20_000_000
}
