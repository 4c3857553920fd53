import picker { Picker, Row, RowView }
import ./shop { option, shirts }

fn row_of(shop: Picker, name: Str) -> RowView { shop.view().row(name) else panic("no such row") }

fn labels(shop: Picker, row: Str) -> Text {
  row_of(shop, row).options.map(shown => "{shown.value}:{shown.label.name}").join(" ")
}

test "values keep their row's order, without those that no combination has" {
  expect labels(shirts(""), "Size") == "S:compatible M:compatible L:compatible"
}

test "a value is compatible, sold out or in conflict" {
  expect labels(shirts("Size=S"), "Color")
    == "Red:compatible Blue:sold_out Green:conflict Pink:sold_out"
}

test "a value that's available nowhere is sold out, whatever is picked" {
  shop = shirts(each("", "Size=S", "Size=L"))
  expect option(shop, "Color", "Pink").label == :sold_out
}

test "values that exist in pairs may still conflict as three" {
  expect labels(shirts("Color=Blue Sleeve=Short"), "Size") == "S:sold_out M:compatible L:conflict"
}

test "a row's own pick doesn't limit its other values" {
  expect labels(shirts("Size=S"), "Size") == labels(shirts(""), "Size")
}

test "an automatic choice doesn't cause a conflict, and is withdrawn when it isn't forced" {
  var shop = shirts("Color=Green")
  expect row_of(shop, "Size").selected == :automatic("L")
  expect option(shop, "Color", "Red").label == :compatible
  shop.pick("Color", "Red")
  expect row_of(shop, "Size").selected == :empty
}

test "automatic choices don't hold each other in place" {
  var shop = shirts("Color=Green")
  shop.clear("Color")
  expect shop.view() == shirts("").view()
}

test "a click on an automatic choice makes it a pick, which stays" {
  var shop = shirts("Color=Green Size=L")
  shop.clear("Color")
  expect row_of(shop, "Size").selected == :picked("L")
}

test "an empty catalog shows its rows with no options" {
  view = Picker([Row { name: "Size", values: ["S"] }], []).view()
  expect view.rows == [RowView { name: "Size", selected: :empty, options: [] }]
  expect view.outcome == :sold_out(none)
}
