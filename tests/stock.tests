import picker { Combination, Picker, Row }
import ./shop { after, spelled }

test "picks stay when their item sells out, and resolve again when it's back" {
  var shop = after("Size=M Color=Red Sleeve=Long")
  shop.set_available(["M Red Long"], false)
  expect spelled(shop.picks()) == "Size=M Color=Red Sleeve=Long"
  expect shop.outcome() == :sold_out("M Red Long")
  shop.set_available(["M Red Long"], true)
  expect shop.outcome() == :available("M Red Long")
}

test "a session is restored in full, even if its item has sold out since" {
  saved = after("Sleeve=Long Size=M Color=Red").picks()
  var shop = after("")
  shop.set_available(["M Red Long"], false)
  for choice in saved { shop.pick(choice.row, choice.value) }
  expect shop.picks() == saved
  expect shop.outcome() == :sold_out("M Red Long")
}

test "an automatic choice is withdrawn when a restock gives its row another possibility" {
  var shop = after("Color=Blue Sleeve=Short")
  expect shop.view().rows[0].selected == :automatic("M")
  shop.set_available(["S Blue Short"], true)
  expect shop.view().rows[0].selected == :empty
  expect shop.outcome() == :undecided
}

test "an unknown item is refused, and the others are left as they were" {
  var shop = after("Color=Green")
  expect shop.set_available(["L Green Short", "hat"], false) fails :item("hat")
  expect shop.outcome() == :available("L Green Short")
}

test "combinations that share an item sell out together" {
  var downloads = Picker(
    [Row { name: "Processor", values: ["x64", "arm64"] }],
    [
      Combination { item: "universal.dmg", values: ["x64"] },
      Combination { item: "universal.dmg", values: ["arm64"] },
    ],
  )

  expect downloads.outcome() == :undecided
  downloads.set_available(["universal.dmg"], false)
  expect downloads.view().rows[0].options.map(option => option.label) == [:sold_out, :sold_out]
}

test "a copy keeps its own stock" {
  original = after("Color=Green")
  var other = copy original
  other.set_available(["L Green Short"], false)
  expect other.outcome() == :sold_out("L Green Short")
  expect original.outcome() == :available("L Green Short")
}
