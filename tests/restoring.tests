import picker { Choice, Combination, Picker, Row }

const medium = Choice { row: "Size", value: "M" }
const blue = Choice { row: "Color", value: "Blue" }

const rows: List<Row> = [
  Row { name: "Size", values: ["S", "M"] },
  Row { name: "Color", values: ["Red", "Blue"] },
]

const without_blue_m: List<Combination> = [
  Combination { item: "blue-s", values: ["S", "Blue"] },
  Combination { item: "red-m", values: ["M", "Red"] },
]

// Restores a session as README.md says to.
fn restored(take shop: Picker, picks: [Choice], locks: [Text]) -> Picker {
  for choice in picks { shop.pick(choice.row, choice.value) }
  for row in locks { shop.lock(row) }
  shop
}

test "a cart whose shirt was discontinued is refused, in either order, locked or not" {
  picks: List<Choice> = each([medium, blue], [blue, medium])
  locks: List<Text> = each(["Size"], [])
  expect restored(Picker(rows, without_blue_m), picks, locks) fails _
}
