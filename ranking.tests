import ./catalog { Combination }

// Each letter of a target is its value in one row. "y" was picked in each row, in the given order.
fn closest_of(targets: [Str], order: [Size]) -> Text {
  listings = targets.map(letters => {
    Frozen.of(Combination { item: "target", values: letters.char_list().map(letter => "{letter}") })
  })

  picks = order.map(row => Pick { row, value: "y" })
  best = find_best(listings, :item("target"), [], picks) else panic("there's no target")
  targets[best]
}

test "the target that keeps the most picks wins, even at the cost of the newest" {
  expect closest_of(["nny", "yyn", "nnn"], [0, 1, 2]) == "yyn"
}

test "a tie gives up the older pick, however the rows and targets are ordered" {
  targets: List<Str> = each(["yn", "ny"], ["ny", "yn"])
  expect closest_of(targets, [0, 1]) == "ny"
  expect closest_of(targets, [1, 0]) == "yn"
}

test "a tie between several picks keeps the newest one that's in dispute" {
  expect closest_of(["nyyn", "ynny"], [0, 1, 2, 3]) == "ynny"
  expect closest_of(["ynny", "nyny", "yynn"], [0, 1, 2, 3]) == "nyny"
}

test "with nothing picked, the first target will do" { expect closest_of(["nn", "yy"], []) == "nn" }

test "an available listing comes before a closer one that's sold out, whatever the goal" {
  listings = [
    Frozen.of(Combination { item: "shirt", values: ["S", "Blue"], is_available: false }),
    Frozen.of(Combination { item: "shirt", values: ["M", "Blue"] }),
    Frozen.of(Combination { item: "scarf", values: ["S", "Red"] }),
  ]

  goal: Goal = each(:value(Pick { row: 1, value: "Blue" }), :item("shirt"))
  small = Pick { row: 0, value: "S" }
  expect find_best(listings, goal, staying: [], wanted: [small]) == 1
  expect find_best(listings, goal, staying: [small], wanted: [small]) == 0
}
