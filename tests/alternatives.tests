import picker { Alternative, Choice, Combination, Picker, Row }
import ./shop { jeans, spelled }

fn listed(shop: Picker, limit: Size) -> List<Text> {
  shop.alternatives(limit).map(found => "{found.item} ({spelled(found.gives_up)})")
}

test "alternatives keep the locked picks, and then more picks, newer picks and the catalog's order" {
  var shop = jeans("lock=Size Size=M Fit=slim Color=blue")
  expect shop.outcome() == :sold_out("M-slim-blue")
  expect listed(shop, each(4, 10, 1 << 56)) == [
    "M-loose-blue (Fit=slim)",
    "M-slim-red (Color=blue)",
    "M-loose-red (Fit=slim Color=blue)",
    "M-loose-green (Fit=slim Color=blue)",
  ]

  shop.unlock("Size")
  expect listed(shop, 4) == [
    "M-loose-blue (Fit=slim)",
    "M-slim-red (Color=blue)",
    "S-loose-blue (Size=M Fit=slim)",
    "S-slim-red (Size=M Color=blue)",
  ]
}

test "an alternative has its values, and names what it gives up in row order and not by age" {
  expect jeans("lock=Size Color=blue Fit=slim Size=M").alternatives(3)[2] == Alternative {
    item: "M-loose-red",
    values: ["M", "loose", "red"],
    gives_up: [Choice { row: "Fit", value: "slim" }, Choice { row: "Color", value: "blue" }],
  }
}

test "there's no alternative until something with the locked picks is in stock" {
  var shop = jeans("lock=Size lock=Color Size=M Fit=loose Color=black")
  expect shop.alternatives(10).is_empty()
  shop.set_available(["M-loose-black"], true)
  expect listed(shop, 10) == ["M-loose-black ()"]
  expect shop.alternatives(0).is_empty()
}

test "an alternative doesn't have to keep an automatic choice, even in a locked row" {
  expect listed(jeans("lock=Size Color=black"), 2)
    == ["L-slim-black ()", "S-slim-red (Color=black)"]
}

test "combinations that share an item are separate alternatives" {
  downloads = Picker(
    [Row { name: "Processor", values: ["x64", "arm64"] }],
    [
      Combination { item: "universal.dmg", values: ["arm64"] },
      Combination { item: "universal.dmg", values: ["x64"] },
    ],
  )

  expect downloads.alternatives(10).map(found => found.values[0]) == ["arm64", "x64"]
}
