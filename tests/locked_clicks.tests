import picker { Blocked, Choice, Option }
import ./shop { jeans, option, spelled }

const medium = Choice { row: "Size", value: "M" }
const slim = Choice { row: "Fit", value: "slim" }

test "a conflict gives up a newer pick to keep a locked one" {
  var shop = jeans("lock=Size Size=M Fit=slim Color=red")
  green = option(shop, "Color", "green")
  expect green.label == :conflict
  expect green.gives_up() == [slim]
  shop.pick("Color", "green")
  expect spelled(shop.picks()) == "Size=M Color=green"
  expect shop.view().rows[1].selected == :automatic("loose")
  expect shop.outcome() == :available("M-loose-green")

  unlocked = jeans("Size=M Fit=slim Color=red Color=green")
  expect spelled(unlocked.picks()) == "Fit=slim Color=green"
  expect unlocked.outcome() == :available("S-slim-green")
}

test "a value that's sold out with the locked picks is sold out, even if it's in stock elsewhere" {
  var shop = jeans("lock=Size Size=M Fit=slim Color=red")
  expect option(shop, "Color", "black").label == :sold_out
  shop.pick("Color", "black")
  expect spelled(shop.picks()) == "Size=M Color=black"
  expect shop.view().rows[1].selected == :automatic("loose")
  expect shop.outcome() == :sold_out("M-loose-black")
}

test "a blocked value names the pick in its way, and changes nothing until that's unlocked" {
  var shop = jeans("Size=M Fit=slim Color=red lock=Size lock=Fit")
  expect option(shop, "Color", "green") == Option {
    value: "green",
    label: :blocked,
    changes: [],
    outcome: :available("M-slim-red"),
    blocked_by: [medium],
  }

  expect shop.rules_out("Color", "green").is_empty()
  expect shop.pick("Color", "green") fails Blocked { blocked_by: [medium] }
  expect spelled(shop.picks()) == "Size=M Fit=slim Color=red"
  expect shop.outcome() == :available("M-slim-red")
  shop.unlock("Size")
  expect option(shop, "Color", "green").label == :conflict
  expect option(shop, "Color", "green").gives_up() == [medium]
}

test "in a tie, the older locked pick is the one in the way" {
  shop = jeans("Fit=slim Size=M Color=red {each("lock=Size lock=Fit", "lock=Fit lock=Size")}")
  expect option(shop, "Color", "green").blocked_by == [slim]
}

test "the picks in the way are those that keep a value from being available, in row order" {
  var shop = jeans("Fit=loose Size=S lock=Size lock=Fit")
  expect spelled(option(shop, "Color", "black").blocked_by) == "Size=S Fit=loose"

  // Once black is available nowhere, it's enough to reach M-loose-black.
  shop.set_available(["L-slim-black"], false)
  expect spelled(option(shop, "Color", "black").blocked_by) == "Size=S"
}

test "a click in a locked row replaces its pick, and the lock protects the next one" {
  var shop = jeans("lock=Size Size=M Fit=slim Color=red")
  expect option(shop, "Size", "L").label == :conflict
  shop.pick("Size", "L")
  expect spelled(shop.picks()) == "Fit=slim Size=L"
  expect shop.outcome() == :available("L-slim-black")
  shop.clear_all()
  shop.pick("Size", "S")
  expect option(shop, "Color", "black").label == :blocked
  expect spelled(option(shop, "Color", "black").blocked_by) == "Size=S"
}

test "a lock doesn't protect an automatic choice" {
  var shop = jeans("lock=Size Color=black")
  expect shop.view().rows.map(row => row.selected)
    == [:automatic("L"), :automatic("slim"), :picked("black")]
  expect option(shop, "Color", "red").label == :compatible
  shop.pick("Color", "red")
  expect shop.view().rows.map(row => row.selected) == [:empty, :empty, :picked("red")]
}

test "a value that's in no combination is unknown, and not blocked" {
  var shop = jeans("lock=Size Size=M")
  expect shop.pick("Color", "pink") fails :value(Choice { row: "Color", value: "pink" })
}

test "a blocked click's message names the picks" {
  expect Blocked { blocked_by: [medium, slim] }.text()
    == `locked picks are in the way: "M" in the row "Size", "slim" in the row "Fit"`
}
