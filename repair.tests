import ./catalog { Combination }

// Each letter of a target is its value in one row. "y" was picked in each row, in the given order.
fn closest_of(targets: [Str], order: [Size]) -> Text {
  listings = targets.map(item => {
    Frozen.of(Combination { item, values: item.char_list().map(letter => "{letter}") })
  })

  closest(listings, order.map(row => Pick { row, value: "y" })).item
}

test "the target that keeps the most picks wins, even at the cost of the newest" {
  expect closest_of(["nny", "yyn", "nnn"], [0, 1, 2]) == "yyn"
}

test "a tie gives up the older pick, however the rows and targets are ordered" {
  targets: List<Str> = each(["yn", "ny"], ["ny", "yn"])
  expect closest_of(targets, [0, 1]) == "ny"
  expect closest_of(targets, [1, 0]) == "yn"
}

test "a tie between several picks keeps the newest one that's in dispute" {
  expect closest_of(["nyyn", "ynny"], [0, 1, 2, 3]) == "ynny"
  expect closest_of(["ynny", "nyny", "yynn"], [0, 1, 2, 3]) == "nyny"
}

test "with nothing picked, the first target will do" { expect closest_of(["nn", "yy"], []) == "nn" }
