import picker { Choice, Combination, NotFound, Picker, Row }
import ./shop { garment, mug, option, shirts, spelled }

test "picks resolve the item in any order" {
  clicks = each("Size=M Color=Red Sleeve=Long", "Sleeve=Long Size=M Color=Red")
  expect spelled(shirts(clicks).picks()) == clicks
  expect shirts(clicks).outcome() == :available("M-Red-Long")
}

test "the item is resolved as soon as the other rows are forced" {
  expect shirts("Color=Red").outcome() == :undecided
  expect shirts("Color=Green").outcome() == :available("L-Green-Short")
}

test "a conflicting pick stays, and costs the older of two picks" {
  expect spelled(shirts("Color=Red Sleeve=Short Size=L").picks()) == "Sleeve=Short Size=L"
  expect spelled(shirts("Color=Blue Sleeve=Short Size=L").picks()) == "Sleeve=Short Size=L"
  expect spelled(shirts("Sleeve=Short Color=Blue Size=L").picks()) == "Color=Blue Size=L"
}

// M, slim and red are picked. The closest green is sold out, and the other keeps none of those.
fn two_greens(is_far_one_available: Bool) -> Picker {
  rows = [
    Row { name: "Size", values: ["S", "M"] },
    Row { name: "Fit", values: ["slim", "loose"] },
    Row { name: "Color", values: ["red", "green"] },
  ]

  var shop = Picker(rows, [
    garment("M-slim-red"),
    garment("S-loose-green", is_far_one_available),
    garment("S-slim-green", is_available: false),
  ])

  shop.take_combination(["M", "slim", "red"])
  shop
}

test "a click gives up more picks to reach a combination that's in stock" {
  var shop = two_greens(is_far_one_available: true)
  green = option(shop, "Color", "green")
  expect green.label == :conflict
  expect spelled(green.gives_up()) == "Size=M Fit=slim"
  shop.pick("Color", "green")
  expect spelled(shop.picks()) == "Color=green"
  expect shop.outcome() == :available("S-loose-green")
}

test "a click on a value that's in stock nowhere goes to its closest combination" {
  var shop = two_greens(is_far_one_available: false)
  green = option(shop, "Color", "green")
  expect green.label == :sold_out
  expect spelled(green.gives_up()) == "Size=M"
  shop.pick("Color", "green")
  expect spelled(shop.picks()) == "Fit=slim Color=green"
  expect shop.outcome() == :sold_out("S-slim-green")
}

test "picking a value again makes it the newest" {
  expect spelled(shirts("Color=Blue Sleeve=Short Color=Blue Size=L").picks()) == "Color=Blue Size=L"
}

test "a sold-out combination can be picked, and is named" {
  expect shirts("Size=S Color=Blue").outcome() == :sold_out("S-Blue-Short")
}

test "picks can be taken back" {
  var shop = shirts("Size=S Color=Blue")
  shop.clear("Sleeve")
  shop.clear("Size")
  expect spelled(shop.picks()) == "Color=Blue"
  shop.clear_all()
  expect shop.picks().is_empty()
}

test "clearing everything starts over, with the stock as it is now" {
  var shop = shirts("Size=S Color=Blue"), fresh = shirts("")
  shop.set_available(["L-Green-Short"], false)
  fresh.set_available(["L-Green-Short"], false)
  shop.clear_all()
  expect shop.view() == fresh.view()
}

test "an unknown name is refused, and changes nothing" {
  var shop = shirts("Size=S")
  expect shop.pick("Fit", "Slim") fails :row("Fit")
  expect shop.clear("Fit") fails :row("Fit")
  value = each("XS", "XL", "Red")
  expect shop.pick("Size", value) fails :value(Choice { row: "Size", value })
  expect spelled(shop.picks()) == "Size=S"
}

test "a refusal says which name is unknown" {
  expect NotFound.row("Fit").text() == `no row is named "Fit"`
  expect NotFound.item("hat").text() == `no combination is the item "hat"`
  expect NotFound.value(Choice { row: "Size", value: "XL" }).text()
    == `no combination has "XL" in the row "Size"`
}

test "a product with no options is resolved from the start" {
  expect mug().outcome() == :available("mug")
}

test "a picker can't be made from a faulty catalog" {
  expect Picker([], [Combination { item: "mug", values: ["Red"] }]) fails :wrong_value_count(0)
}

test "a picker can't be made if the same values would name two items" {
  red = Combination { item: "mug", values: ["Red"] }
  twin = Combination { ..red, item: each("mug", "cup"), is_available: each(true, false) }
  expect Picker([Row { name: "Color", values: ["Red"] }], [red, twin]) fails :repeated_combination(
    1
  )
}

test "names that are empty, or differ only by case or spaces, are all different" {
  names: List<Text> = ["Red", "red", "Red ", ""]
  rows = names.map(name => Row { name, values: names })
  var shop = Picker(rows, names.map(item => Combination { item, values: List.filled(4, item) }))
  row = names[each(0..4)]
  value = names[each(0..4)]
  shop.pick(row, value)
  shop.set_available(names.filter(item => item != value), false)
  expect shop.picks() == [Choice { row, value }]
  expect shop.outcome() == :available(value)
}
