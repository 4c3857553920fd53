import picker { Change, Option }
import ./shop { after, spelled }

fn option(clicks: Str, row: Str, value: Str) -> Option {
  after(clicks).view().row(row)?.option(value) else panic("no such option")
}

test "a repair's preview names the pick that goes, and what takes its place" {
  large = option("Color=Red Sleeve=Short", "Size", "L")
  expect large.label == :conflict
  expect large.changes
    == [Change { row: "Color", before: :picked("Red"), after: :automatic("Green") }]
  expect spelled(large.gives_up()) == "Color=Red"
  expect large.outcome == :available("L Green Short")
}

test "a repair leaves a row empty if it still has several possibilities" {
  large = option("Color=Red", "Size", "L")
  expect large.changes == [Change { row: "Color", before: :picked("Red"), after: :empty }]
  expect large.outcome == :undecided
}

test "a compatible value may move automatic choices, but gives up no pick" {
  red = option("Color=Green", "Color", "Red")
  expect red.changes == [
    Change { row: "Size", before: :automatic("L"), after: :empty },
    Change { row: "Sleeve", before: :automatic("Short"), after: :empty },
  ]

  expect red.gives_up().is_empty()
}

test "a sold-out value's preview says what it would cost" {
  expect option("Size=S", "Color", "Blue").gives_up().is_empty()
  pink = option("Sleeve=Short Size=M", "Color", "Pink")
  expect spelled(pink.gives_up()) == "Size=M Sleeve=Short"
  expect pink.outcome == :sold_out("S Pink Long")
}

test "the value that's already picked changes nothing" {
  expect option("Color=Green", "Color", "Green").changes.is_empty()
}
