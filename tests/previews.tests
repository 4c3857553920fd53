import picker { Change, Choice }
import ./shop { jeans, option, shirts, spelled }

test "a repair's preview names the pick that goes, and what takes its place" {
  large = option(shirts("Color=Red Sleeve=Short"), "Size", "L")
  expect large.label == :conflict
  expect large.changes
    == [Change { row: "Color", before: :picked("Red"), after: :automatic("Green") }]
  expect spelled(large.gives_up()) == "Color=Red"
  expect large.outcome == :available("L-Green-Short")
}

test "a repair leaves a row empty if it still has several possibilities" {
  large = option(shirts("Color=Red"), "Size", "L")
  expect large.changes == [Change { row: "Color", before: :picked("Red"), after: :empty }]
  expect large.outcome == :undecided
}

test "a compatible value may move automatic choices, but gives up no pick" {
  red = option(shirts("Color=Green"), "Color", "Red")
  expect red.changes == [
    Change { row: "Size", before: :automatic("L"), after: :empty },
    Change { row: "Sleeve", before: :automatic("Short"), after: :empty },
  ]

  expect red.gives_up().is_empty()
}

test "a sold-out value's preview says what it would cost" {
  expect option(shirts("Size=S"), "Color", "Blue").gives_up().is_empty()
  pink = option(shirts("Sleeve=Short Size=M"), "Color", "Pink")
  expect spelled(pink.gives_up()) == "Size=M Sleeve=Short"
  expect pink.outcome == :sold_out("S-Pink-Long")
}

test "the value that's already picked changes nothing" {
  expect option(shirts("Color=Green"), "Color", "Green").changes.is_empty()
}

test "a click rules out the values that would stop being compatible" {
  expect spelled(shirts("").rules_out("Size", "S")) == "Color=Blue Color=Green Sleeve=Long"
}

test "a value that's already ruled out isn't listed again" {
  expect spelled(shirts("Size=M").rules_out("Sleeve", "Long")) == "Size=S Color=Blue"
  expect shirts("Size=M").rules_out("Size", "M").is_empty()
}

test "what a conflicting click rules out is judged after its repair" {
  expect spelled(shirts("Color=Red").rules_out("Size", "L")) == "Color=Red"
}

test "a lock changes a click's repair, and so what it rules out" {
  var shop = jeans("Size=M Fit=slim Color=red")
  expect spelled(shop.rules_out("Color", "green")) == "Size=M"
  shop.lock("Size")
  expect spelled(shop.rules_out("Color", "green")) == "Fit=slim"
}

test "an unknown value has no preview" {
  expect shirts("").rules_out("Size", "XL") fails :value(Choice { row: "Size", value: "XL" })
}
