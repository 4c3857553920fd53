import picker { Blocked, Choice, Combination, ConflictingPicks, Picker, Row }
import ./shop { jeans, shirts, spelled }

const small = Choice { row: "Size", value: "S" }
const large = Choice { row: "Size", value: "L" }
const medium = Choice { row: "Size", value: "M" }
const blue = Choice { row: "Color", value: "Blue" }
const slim = Choice { row: "Fit", value: "slim" }
const red = Choice { row: "Color", value: "red" }

const rows: List<Row> = [
  Row { name: "Size", values: ["S", "M"] },
  Row { name: "Color", values: ["Red", "Blue"] },
]

const without_blue_m: List<Combination> = [
  Combination { item: "blue-s", values: ["S", "Blue"] },
  Combination { item: "red-m", values: ["M", "Red"] },
]

test "a cart whose shirt was discontinued is refused, in either order, locked or not" {
  picks: List<Choice> = each([medium, blue], [blue, medium])
  locks: List<Text> = each(["Size"], [])
  expect Picker(rows, without_blue_m).restored(picks, locks) fails ConflictingPicks {}
}

test "a cart that still exists is restored, and its other rows are filled in" {
  cart = Picker(rows, without_blue_m).restored([medium], ["Size"])
  expect cart.view().rows.map(row => row.selected) == [:picked("M"), :automatic("Red")]
  expect cart.outcome() == :available("red-m")
}

test "a cart that's sold out is restored, with its picks in their order" {
  blue_m = Combination { item: "blue-m", values: ["M", "Blue"], is_available: false }
  cart = Picker(rows, without_blue_m + [blue_m]).restored([blue, medium], ["Size"])
  expect cart.picks() == [blue, medium]
  expect cart.locks() == ["Size"]
  expect cart.outcome() == :sold_out("blue-m")
}

test "restored picks keep their age, so a tie gives up the one that was saved first" {
  var cart = jeans("").restored([medium, slim, red], [])
  cart.pick("Color", "green")
  expect spelled(cart.picks()) == "Fit=slim Color=green"
  expect cart.outcome() == :available("S-slim-green")

  cart = jeans("").restored([slim, medium, red], [])
  cart.pick("Color", "green")
  expect spelled(cart.picks()) == "Size=M Color=green"
  expect cart.outcome() == :available("M-loose-green")
}

test "restored locks block a value, and the pick in its way follows the stock" {
  var cart = jeans("").restored([slim, medium, red], ["Size", "Fit"])
  expect cart.pick("Color", "green") fails Blocked { blocked_by: [slim] }
  cart.set_combinations_available([["M", "loose", "green"]], false)
  expect cart.pick("Color", "green") fails Blocked { blocked_by: [medium] }
  expect cart.picks() == [slim, medium, red]
  expect cart.outcome() == :available("M-slim-red")
}

test "the copy has just the saved picks and locks, and the first picker keeps its own" {
  var shop = Picker(rows, without_blue_m)
  shop.lock("Color")
  shop.pick("Color", "Red")
  cart = shop.restored([small], ["Size"])
  expect cart.picks() == [small]
  expect cart.locks() == ["Size"]
  expect cart.outcome() == :available("blue-s")
  expect shop.picks() == [Choice { row: "Color", value: "Red" }]
  expect shop.locks() == ["Color"]
  expect shop.outcome() == :available("red-m")
}

test "the copy has the picker's stock as it is now" {
  var shop = Picker(rows, without_blue_m)
  shop.set_available(["red-m"], false)
  expect shop.restored([medium], []).outcome() == :sold_out("red-m")
}

test "a lock that's listed twice is harmless" {
  var cart = Picker(rows, without_blue_m).restored([], ["Size", "Size"])
  expect cart.locks() == ["Size"]
  cart.unlock("Size")
  expect cart.locks().is_empty()
}

test "an unknown row or value is named, even if the picks conflict too" {
  shop = Picker(rows, without_blue_m)
  expect shop.restored([large, blue], []) fails :value(large)
  expect shop.restored([small], ["Fit"]) fails :row("Fit")
  expect shop.restored([slim], []) fails :row("Fit")
  expect shop.restored([small, medium, large], []) fails :value(large)
  expect shop.restored([medium, blue], ["Fit"]) fails :row("Fit")
}

test "of several unknown names, the oldest pick is named, or else the first lock" {
  shop = jeans("")
  pink = Choice { row: "Color", value: "pink" }
  extra_large = Choice { row: "Size", value: "XL" }
  expect shop.restored([pink, extra_large], ["Wash"]) fails :value(pink)
  expect shop.restored([extra_large, pink], ["Wash"]) fails :value(extra_large)
  expect shop.restored([medium], ["Wash", "Length"]) fails :row("Wash")
}

test "a value that its row lists is unknown if no combination has it" {
  expect Picker(rows, without_blue_m[..1]).restored([medium], []) fails :value(medium)
}

test "picks that name a row twice are refused, even with the same value" {
  second = each(medium, small)
  expect Picker(rows, without_blue_m).restored([small, second], []) fails ConflictingPicks {}
}

test "a cart with no picks is restored, even if there are no combinations" {
  cart = Picker(rows, []).restored([], ["Size"])
  expect cart.locks() == ["Size"]
  expect cart.outcome() == :sold_out(none)
}

test "a refusal says that the picks conflict" {
  expect ConflictingPicks {}.text() == "the saved picks don't exist together"
}

// README.md warns against picking one by one, but on the same catalog it has to work.
test "picking a session's values one by one keeps them all, even if its item has sold out since" {
  saved = shirts("Sleeve=Long Size=M Color=Red").picks()
  var shop = shirts("")
  shop.set_available(["M-Red-Long"], false)
  for choice in saved { shop.pick(choice.row, choice.value) }
  expect shop.picks() == saved
  expect shop.outcome() == :sold_out("M-Red-Long")
}

test "a session's rows can be locked before or after its values are picked one by one" {
  var saved = jeans("lock=Size lock=Color Size=M Fit=loose Color=black"), shop = jeans("")
  saved.set_available(["M-loose-black"], true)
  locked_first = each(0..=2)
  for row in saved.locks()[..locked_first] { shop.lock(row) }
  for choice in saved.picks() { shop.pick(choice.row, choice.value) }
  for row in saved.locks()[locked_first..] { shop.lock(row) }
  expect shop.locks() == ["Size", "Color"]
  expect spelled(shop.picks()) == "Size=M Fit=loose Color=black"
  expect shop.outcome() == :sold_out("M-loose-black")
}
