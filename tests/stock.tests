import picker { Combination, Picker, Row }
import tasks
import ./shop { option, shirts, spelled, universal_download }

test "picks stay when their item sells out, and resolve again when it's back" {
  var shop = shirts("Size=M Color=Red Sleeve=Long")
  shop.set_available(["M-Red-Long"], false)
  expect spelled(shop.picks()) == "Size=M Color=Red Sleeve=Long"
  expect shop.outcome() == :sold_out("M-Red-Long")
  shop.set_available(["M-Red-Long"], true)
  expect shop.outcome() == :available("M-Red-Long")
}

test "a session is restored in full, even if its item has sold out since" {
  saved = shirts("Sleeve=Long Size=M Color=Red").picks()
  var shop = shirts("")
  shop.set_available(["M-Red-Long"], false)
  for choice in saved { shop.pick(choice.row, choice.value) }
  expect shop.picks() == saved
  expect shop.outcome() == :sold_out("M-Red-Long")
}

test "an automatic choice is withdrawn when a restock gives its row another possibility" {
  var shop = shirts("Color=Blue Sleeve=Short")
  expect shop.view().rows[0].selected == :automatic("M")
  shop.set_available(["S-Blue-Short"], true)
  expect shop.view().rows[0].selected == :empty
  expect shop.outcome() == :undecided
}

test "a change of stock can move an automatic choice, and so resolve another item" {
  var shop = shirts("Color=Blue Sleeve=Short")
  var confirmed = shirts("Color=Blue Sleeve=Short Size=M")
  expect shop.outcome() == :available("M-Blue-Short")
  swap_blue_stock(edit shop)
  swap_blue_stock(edit confirmed)
  expect shop.outcome() == :available("S-Blue-Short")
  expect confirmed.outcome() == :sold_out("M-Blue-Short")
}

fn swap_blue_stock(edit shop: Picker) {
  shop.set_available(["S-Blue-Short"], true)
  shop.set_available(["M-Blue-Short"], false)
}

test "a click follows the stock as it is now, and not an older preview" {
  var shop = shirts("Color=Blue Sleeve=Short")
  large = option(shop, "Size", "L")
  expect spelled(large.gives_up()) == "Color=Blue"
  shop.set_available(["L-Green-Short"], false)
  shop.pick("Size", "L")
  expect spelled(shop.picks()) == "Color=Blue Size=L"
}

test "every value can be labeled sold out while something is available, until a pick is cleared" {
  rows = [Row { name: "Size", values: ["S", "M"] }, Row { name: "Color", values: ["Red", "Blue"] }]
  var shop = Picker(rows, [
    Combination { item: "red-s", values: ["S", "Red"], is_available: false },
    Combination { item: "red-m", values: ["M", "Red"], is_available: false },
    Combination { item: "blue-s", values: ["S", "Blue"], is_available: false },
    Combination { item: "blue-m", values: ["M", "Blue"] },
  ])

  shop.pick("Size", "S")
  shop.pick("Color", "Red")
  expect shop.view().rows.all(row => row.options.all(option => option.label == :sold_out))
  shop.clear("Color")
  expect option(shop, "Size", "M").label == :compatible
}

test "an unknown item is refused, and the others are left as they were" {
  var shop = shirts("Color=Green")
  expect shop.set_available(["L-Green-Short", "hat"], false) fails :item("hat")
  expect shop.outcome() == :available("L-Green-Short")
}

test "combinations that share an item sell out together" {
  var page = universal_download()
  expect page.outcome() == :undecided
  page.set_available(["universal.dmg"], false)
  expect page.view().rows[0].options.map(option => option.label) == [:sold_out, :sold_out]
}

test "a copy keeps its own stock" {
  original = shirts("Color=Green")
  var other = copy original
  other.set_available(["L-Green-Short"], false)
  expect other.outcome() == :sold_out("L-Green-Short")
  expect original.outcome() == :available("L-Green-Short")
}

test "copies that share a catalog can pick and sell out at the same time" {
  original = shirts("Size=M Sleeve=Short")
  outcomes = tasks.map(["Red", "Blue"], color => {
    var own = copy original
    own.set_available(["M-{color}-Short"], false)
    own.pick("Color", "Red")
    own.outcome()
  })

  expect outcomes == [:sold_out("M-Red-Short"), :available("M-Red-Short")]
  expect original.view() == shirts("Size=M Sleeve=Short").view()
}
