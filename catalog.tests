const size = Row { name: "Size", values: ["S", "M"] }
const color = Row { name: "Color", values: ["Red", "Blue"] }

fn shirt(take values: List<Text>) -> Combination { Combination { item: "shirt", values } }

test "a catalog may be sparse or empty, and may use an item twice" {
  check([size, color], [shirt(["S", "Red"]), shirt(["M", "Red"])])
  check([size, color], [])
  check([], [shirt([])])
}

test "two rows may have a value with the same name" {
  check([color, Row { ..color, name: "Trim" }], [shirt(["Red", "Red"])])
}

test "a row or a value can't be listed twice" {
  expect check([size, color, size], []) fails :repeated_row("Size")
  expect check([Row { name: "Size", values: ["S", "M", "S"] }], []) fails :repeated_value(Choice {
    row: "Size",
    value: "S",
  })
}

test "a combination needs one value for each row" {
  expect check([size, color], [shirt(["S", "Red"]), shirt(["M"])]) fails :wrong_value_count(1)
  expect check([size], [shirt(["S", "Red"])]) fails :wrong_value_count(0)
}

test "a misspelled or misplaced value is refused" {
  expect check([size, color], [shirt(["S", "red"])]) fails :unlisted_value(0, Choice {
    row: "Color",
    value: "red",
  })

  expect check([size, color], [shirt(["Red", "S"])]) fails :unlisted_value(0, Choice {
    row: "Size",
    value: "Red",
  })
}

test "the same values can't name two items" {
  other = Combination { item: "other", values: ["S"], is_available: false }
  expect check([size], [shirt(["S"]), shirt(["M"]), other]) fails :repeated_combination(2)
}

test "a refusal says where the mistake is" {
  error = CatalogError.unlisted_value(3, Choice { row: "Color", value: "Rde" })
  expect "{error}" == `combination 3 has "Rde", which the row "Color" doesn't list`
}

fn message(error: CatalogError) -> Text { "{error}" }

test message {
  :repeated_row("Size")                               => `two rows are named "Size"`
  :repeated_value(Choice { row: "Size", value: "S" }) => `the row "Size" lists "S" twice`
  :wrong_value_count(2)                               => "combination 2 doesn't have one value for each row"
  :repeated_combination(2)                            => "combination 2 has the same values as an earlier one"
}
