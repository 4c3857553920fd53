import picker { Alternative, Combination, Picker, Row, UnknownCombination }
import ./shop { downloads, mug, option, shirts, spelled, universal_download }

const linux_x64: List<Text> = ["Linux", "x64", "zip"]
const linux_arm: List<Text> = ["Linux", "arm64", "zip"]
const windows_x64: List<Text> = ["Windows", "x64", "zip"]

test "picks stay when their item sells out, and resolve again when it's back" {
  var shop = shirts("Size=M Color=Red Sleeve=Long")
  shop.set_available(["M-Red-Long"], false)
  expect spelled(shop.picks()) == "Size=M Color=Red Sleeve=Long"
  expect shop.outcome() == :sold_out("M-Red-Long")
  shop.set_available(["M-Red-Long"], true)
  expect shop.outcome() == :available("M-Red-Long")
}

test "an automatic choice is withdrawn when a restock gives its row another possibility" {
  var shop = shirts("Color=Blue Sleeve=Short")
  expect shop.view().rows[0].selected == :automatic("M")
  shop.set_available(["S-Blue-Short"], true)
  expect shop.view().rows[0].selected == :empty
  expect shop.outcome() == :undecided
}

test "a change of stock can move an automatic choice, and so resolve another item" {
  var shop = shirts("Color=Blue Sleeve=Short")
  var confirmed = shirts("Color=Blue Sleeve=Short Size=M")
  expect shop.outcome() == :available("M-Blue-Short")
  swap_blue_stock(edit shop)
  swap_blue_stock(edit confirmed)
  expect shop.outcome() == :available("S-Blue-Short")
  expect confirmed.outcome() == :sold_out("M-Blue-Short")
}

fn swap_blue_stock(edit shop: Picker) {
  shop.set_available(["S-Blue-Short"], true)
  shop.set_available(["M-Blue-Short"], false)
}

test "a click follows the stock as it is now, and not an older preview" {
  var shop = shirts("Color=Blue Sleeve=Short")
  large = option(shop, "Size", "L")
  expect spelled(large.gives_up()) == "Color=Blue"
  shop.set_available(["L-Green-Short"], false)
  shop.pick("Size", "L")
  expect spelled(shop.picks()) == "Color=Blue Size=L"
}

test "every value can be labeled sold out while something is available, until a pick is cleared" {
  rows = [Row { name: "Size", values: ["S", "M"] }, Row { name: "Color", values: ["Red", "Blue"] }]
  var shop = Picker(rows, [
    Combination { item: "red-s", values: ["S", "Red"], is_available: false },
    Combination { item: "red-m", values: ["M", "Red"], is_available: false },
    Combination { item: "blue-s", values: ["S", "Blue"], is_available: false },
    Combination { item: "blue-m", values: ["M", "Blue"] },
  ])

  shop.pick("Size", "S")
  shop.pick("Color", "Red")
  expect shop.view().rows.all(row => row.options.all(option => option.label == :sold_out))
  shop.clear("Color")
  expect option(shop, "Size", "M").label == :compatible
}

test "an unknown item is refused, and the others are left as they were" {
  var shop = shirts("Color=Green")
  expect shop.set_available(["L-Green-Short", "hat"], false) fails :item("hat")
  expect shop.outcome() == :available("L-Green-Short")
}

test "combinations that share an item sell out together" {
  var page = universal_download()
  expect page.outcome() == :undecided
  page.set_available(["universal.dmg"], false)
  expect page.view().rows[0].options.map(option => option.label) == [:sold_out, :sold_out]
}

test "restocking two of an item's combinations doesn't offer its third" {
  var page = downloads("")
  page.set_available(["portable.zip"], false)
  page.set_combinations_available([linux_arm, windows_x64], true)
  expect page.view() == downloads("").view()
  page.pick("System", "Windows")
  page.pick("Processor", "arm64")
  page.pick("Format", "zip")
  expect page.outcome() == :sold_out("portable.zip")
}

test "one combination sells out without its item's others, and the item brings it back" {
  var page = downloads("System=macOS Processor=arm64")
  page.set_combinations_available([["macOS", "arm64", "installer"]], false)
  expect spelled(page.picks()) == "System=macOS Processor=arm64"
  expect page.outcome() == :sold_out("mac.dmg")
  expect option(page, "Processor", "x64").label == :compatible
  page.set_available(["mac.dmg"], true)
  expect page.outcome() == :available("mac.dmg")
}

test "a sold-out combination isn't filled in, listed, taken or opened while its item has another" {
  var page = downloads("")
  page.set_combinations_available([["macOS", "x64", "installer"]], false)
  page.pick("System", "macOS")
  page.lock("System")
  expect page.view().rows.map(row => row.selected)
    == [:picked("macOS"), :automatic("arm64"), :automatic("installer")]
  expect page.outcome() == :available("mac.dmg")
  expect page.alternatives(10)
    == [Alternative { item: "mac.dmg", values: ["macOS", "arm64", "installer"], gives_up: [] }]
  expect page.take_combination(["macOS", "x64", "installer"]) fails :sold_out("mac.dmg")
  page.clear_all()
  page.open_item("mac.dmg")
  expect spelled(page.picks()) == "System=macOS Processor=arm64 Format=installer"
}

test "a product with no options sells out by its empty list of values" {
  var shop = mug()
  shop.set_combinations_available([[]], false)
  expect shop.outcome() == :sold_out("mug")
  expect shop.restored([], []).outcome() == :sold_out("mug")
  expect shop.alternatives(10).is_empty()
  expect shop.take_combination([]) fails :sold_out("mug")
  expect shop.open_item("mug") succeeds
  expect shop.outcome() == :sold_out("mug")
}

test "an unknown combination is named, and the others are left as they were" {
  values: List<Text> = each(
    ["Linux", "x64", "installer"],
    ["Linux", "x64"],
    ["Linux", "x64", "zip", "zip"],
    ["x64", "Linux", "zip"],
    [],
  )

  var page = downloads("")
  expect page.set_combinations_available([linux_x64, values], false) fails UnknownCombination {
    values,
  }

  expect page.set_combinations_available([values], false) fails UnknownCombination { values }
  page.pick("System", "Linux")
  page.pick("Processor", "x64")
  expect page.outcome() == :available("linux.zip")
}

test "listing no combination, or one twice, is harmless" {
  var page = downloads("System=Linux Processor=x64")
  before = page.view()
  page.set_combinations_available([], each(false, true))
  expect page.view() == before
  page.set_combinations_available([linux_x64, linux_x64], false)
  expect page.outcome() == :sold_out("linux.zip")
}

test "a refusal says which combination is unknown" {
  expect UnknownCombination { values: ["Linux", "x64"] }.text()
    == `no combination has the values ["Linux", "x64"]`
}
