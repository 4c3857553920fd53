import ./catalog { Combination }

fn shirt(size: Str, color: Str, is_available: Bool = true) -> Listing {
  Frozen.of(Combination { item: "{size}-{color}", values: [size, color], is_available })
}

fn with_color(color: Str) -> Selection {
  shirts = [
    shirt("S", "Red"),
    shirt("M", "Red"),
    shirt("M", "Green"),
    shirt("S", "Blue", is_available: false),
    shirt("M", "Blue"),
    shirt("S", "Pink", is_available: false),
    shirt("S", "Gray", is_available: false),
    shirt("M", "Gray", is_available: false),
  ]

  select(shirts, 2, [Pick { row: 1, value: color }])
}

test "a row with several possibilities stays empty" {
  expect with_color("Red") == Selection { rows: [:empty, :picked("Red")], outcome: :undecided }
}

test "a row with one possibility is filled in, which resolves the item" {
  expect with_color("Green").rows == [:automatic("M"), :picked("Green")]
  expect with_color("Green").outcome == :available("M-Green")
}

test "a sold-out value isn't a possibility while another is available" {
  expect with_color("Blue").rows[0] == :automatic("M")
  expect with_color("Blue").outcome == :available("M-Blue")
}

test "picks that are sold out name an item only if there's just one" {
  expect with_color("Pink").rows[0] == :automatic("S")
  expect with_color("Pink").outcome == :sold_out("S-Pink")
  expect with_color("Gray").rows[0] == :empty
  expect with_color("Gray").outcome == :sold_out(none)
}

test "a value that every combination shares is filled in before any pick" {
  expect select([shirt("S", "Red"), shirt("M", "Red")], 2, []).rows == [:empty, :automatic("Red")]
}

test "an empty catalog forces nothing" {
  expect select([], 2, []) == Selection { rows: [:empty, :empty], outcome: :sold_out(none) }
}
